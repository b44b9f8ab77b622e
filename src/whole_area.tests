// Putting a whole area out of use, on the server. Children has Oak and Elm, Silent has Ash and Yew,
// and Fir has no area.
import tasks
import server/scenarios { anonymous, kill, start, wait }
import ./counting
import ./main { play }
import ./rounds
import ./helpers/accounts { invited }
import ./helpers/counts {
  count, counts_in, line_for, on_date, put_out_of_use, saving, saving_area, staffed_round,
}
import ./helpers/library { area_id, move_to_area }

with scenarios

test "an area's numbers are replaced, and no other area or round changes" {
  play(() => {
    (manager, ann, bo, round) = staffed_round()
    earlier = manager.send(Server.rounds.add_earlier(on_date("2027-03-01"), 8))
    count(manager, earlier, "Oak", 3)
    for name in ["Oak", "Ash"] { count(bo, round, name, 2) }
    ann.send(saving_area(ann, round, "Children"))
    expect counts_in(ann, round) == ["Oak out Ann", "Elm out Ann", "Ash 2 Bo"]
    expect counts_in(ann, earlier) == ["Oak 3 Manager"]
    wait(1h)
    expect counts_in(ann, ann.send(Server.rounds.start())).is_empty()
  })
}

test "a table that's already out of use keeps its count, whether or not Ann had seen that" {
  play(() => {
    (_, ann, bo, round) = staffed_round()
    unaware = saving_area(ann, round, "Children")
    put_out_of_use(bo, round, "Oak")
    oak = line_for(bo, round, "Oak")
    wait(5m)
    ann.send(if each(true, false) { unaware } else { saving_area(ann, round, "Children") })
    expect counts_in(ann, round) == ["Oak out Bo", "Elm out Ann"]
    expect line_for(bo, round, "Oak") == oak
  })
}

test "numbers that Ann hasn't seen stop the whole area, unless they're in another" {
  play(() => {
    (_, ann, bo, round) = staffed_round()
    match each("uncounted", "the same numbers", "out of use") {
      "the same numbers" => count(bo, round, "Elm", 2)
      "out of use" => put_out_of_use(bo, round, "Elm")
      else => {}
    }

    (children, silent) = (saving_area(ann, round, "Children"), saving_area(ann, round, "Silent"))
    count(bo, round, "Elm", 2)
    expect ann.send(children) fails e and e.message.contains("someone has just counted Elm.")
    ann.send(silent)
    expect counts_in(ann, round) == ["Elm 2 Bo", "Ash out Ann", "Yew out Ann"]
  })
}

test "an area is the tables that the round began with in it" {
  play(() => {
    (manager, ann, _, round) = staffed_round()
    move_to_area(manager, "Fir", "Café")
    move_to_area(manager, "Oak", "")
    cafe = Server.counting.save_area_out_of_use(round, area_id(manager, "Café"), Set())
    expect ann.send(cafe) fails e and e.message == "That area isn't in this round."
    ann.send(saving_area(ann, round, "No area"))
    expect counts_in(ann, round) == ["Fir out Ann"]
  })
}

test "only a manager puts an area out of use in a closed or paper round, and that lasts" {
  play(() => {
    (manager, ann, _, round) = staffed_round()
    call = saving_area(manager, round, "Silent")
    expect invited("vi").0.send(call) fails e and e.kind is :forbidden
    expect anonymous().send(call) fails e and e.kind is :signed_out
    wait(1h)
    both = [round, manager.send(Server.rounds.add_earlier(on_date("2027-02-28"), 9))]
    for id in both {
      expect ann.send(saving_area(ann, id, "Silent")) fails e and e.kind is :forbidden
      expect counts_in(ann, id).is_empty()
      manager.send(saving_area(manager, id, "Silent"))
    }

    kill()
    start([])
    for id in both {
      expect counts_in(ann, id) == ["Ash out Manager", "Yew out Manager"]
    }
  })
}

test "of an area and one of its tables that are saved at once, the second is refused" {
  play(() => {
    (_, ann, bo, round) = staffed_round()
    presses = [saving_area(ann, round, "Children"), saving(round, line_for(bo, round, "Elm"), 2)]
    replies = simulate(only: [], () => tasks.map_index(2, i => [ann, bo][i].post_call(presses[i])))
    expect replies.count(reply => reply.status() < 300) == 1
    expected: List<Text> = if replies[0].status() < 300 {
      ["Oak out Ann", "Elm out Ann"]
    } else {
      ["Elm 2 Bo"]
    }

    expect counts_in(ann, round) == expected
  })
}

test "two people can put one area out of use at once, and it's all in one of their names" {
  play(() => {
    (_, ann, bo, round) = staffed_round()
    count(bo, round, "Elm", 2)
    call = saving_area(ann, round, "Children")
    simulate(only: [], () => { _ = tasks.map_index(2, i => [ann, bo][i].send(call)) })
    name = line_for(ann, round, "Oak").count?.counter else panic("not counted")
    expect counts_in(ann, round) == ["Oak out {name}", "Elm out {name}"]
  })
}

test "however the server stops, the whole area is saved or none of it is" {
  play(() => {
    (_, ann, bo, round) = staffed_round()
    for name in ["Elm", "Ash"] { count(bo, round, name, 2) }
    (call, retrying) =
      (saving_area(ann, round, "Children"), ann.with_header("idempotency-key", "a"))
    reply = simulate(() => retrying.post_call(call))
    all_saved: List<Text> = ["Oak out Ann", "Elm out Ann", "Ash 2 Bo"]
    found = counts_in(ann, round)
    expect found == all_saved
      or (reply.end is not :status(200) and found == ["Elm 2 Bo", "Ash 2 Bo"])
    retrying.send(call)
    expect counts_in(ann, round) == all_saved
  })
}
