import server/scenarios { main_host, set_disk_fault }
import ./tests/helpers { succeed, with_drill }

// The process stops short of its next turn, as it would if it were held up printing the reply.
test "a correction that's slow to make a call doesn't leave its volunteer late for it"
    with scenarios {
  with_drill(() => {
    succeed("need teknaf medic --answer-within 1s")
    set_disk_fault(:slow(1s))
    main_host().run_function(() => {
      var ann = check_in("drill", "ann", ["medik"])
      expect ann.save_skills(desk.take_turn("drill"), ["medic"])
      expect desk.take_turn("drill").settle().calls.has("teknaf")
    })
  })
}
