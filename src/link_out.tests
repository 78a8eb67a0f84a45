// test/pages.sh tries real links. The shared helpers are in main.tests.
import server/scenarios { main_host }

test "a file that's denied for another reason isn't said to be a link" with scenarios {
  name = each("new.song", "h.svg", "h.wav")
  with_old_evening(() => {
    main_host().edit_disk(disk => { disk.denied = [name] })
    expect run_refused(new_evening) == refusal("\"{name}\": access is denied")
  })
}
