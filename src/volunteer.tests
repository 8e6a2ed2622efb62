import server/scenarios { main_host, run_command, set_disk_fault }
import ./main as program

// The process stops short of its next turn, as it would if it were held up printing the reply.
test "a correction that's slow to make a call doesn't leave its volunteer late for it"
    with scenarios {
  scenarios.run(program.main, autostart: false, () => {
    expect run_command("drill open").exit_code == 0
    expect run_command("drill need teknaf medic --answer-within 1s").exit_code == 0
    set_disk_fault(:slow(1s))
    main_host().run_function(() => {
      var ann = check_in("drill", "ann", ["medik"], accepts_any: false)
      expect ann.save_skills(desk.take_turn("drill"), ["medic"])
      expect desk.take_turn("drill").settle().calls.has("teknaf")
    })
  })
}
