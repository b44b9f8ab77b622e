// Staff decide whether to replace a count by whose it is, so each name belongs to one account.
import calls { Edit }
import tasks
import server/scenarios { checkpoint, wait }
import ./main { play }
import ./people
import ./helpers/accounts {
  added_at_start, change_name, id_of, invited, listed_names, send_invitation, shown_name, signed_in,
}

with scenarios

const taken = "Someone already has that name."

test "a name is refused while any other account has it, even one that's disabled or invited" {
  play(() => {
    (manager, (ann, _), (bo, bo_id)) = (signed_in("manager"), invited("ann", :staff), invited("bo"))
    change_name(ann, "Ann")
    change_name(bo, "Bo Li")
    manager.send(Server.people.set_disabled(bo_id, true))
    _ = send_invitation(manager, "cy")
    for wanted in ["manager", " bo   li ", "CY"] {
      expect change_name(ann, wanted) fails e and e.message == taken
      expect shown_name(ann) == "Ann"
    }

    change_name(ann, "ANN")

    since = checkpoint()
    expect manager.send(Server.people.invite("Bo Li", "new@example.com", :staff)) fails e
      and e.message == taken
    wait(1m)
    expect since.outgoing_calls("MAIL").is_empty()

    manager.send(Server.people.withdraw(id_of(manager, "cy")))
    change_name(ann, "Cy")
    expect listed_names(manager) == ["Manager", "Cy", "Bo Li"]
  })
}

test "of three people who ask for one free name at once, just one gets it" {
  play(() => {
    clients = [invited("ann").0, invited("bo").0, signed_in("manager")]
    simulate(only: [], () => {
      replies = tasks.map_index(3, i => match i {
        0 => clients[i].post_call(Server.account.rename(Edit.of("ann", "Cy")))
        1 => clients[i].post_call(Server.account.rename(Edit.of("bo", "Cy")))
        else => clients[i].post_call(Server.people.invite("Cy", "cy@example.com", :staff))
      })

      expect replies.count(reply => reply.contains(taken)) == 2
      expect listed_names(clients[2]).count(it => it == "Cy") == 1
    })
  })
}

test "a manager who's added at start-up gets the first name that's free" {
  play(() => {
    change_name(invited("ann").0, "manager  3")
    expect shown_name(added_at_start("second")) == "Manager 2"
    expect shown_name(added_at_start("third")) == "Manager 4"
    change_name(signed_in("manager"), "Meg")
    expect shown_name(added_at_start("fourth")) == "Manager"
  })
}

// Spellings that have the same `person` are one name to a reader.
table Spelling | text: Str       | person: Int {
  manager      | "Manager"       | 0
  shouted      | " MANAGER "     | 0
  zoe          | "Zoë Li"        | 1
  spaced       | "zoë \t  li"    | 1
  unbroken     | "ZOË\u{a0}LI"   | 1
  combined     | "Zoe\u{308} Li" | 1
  unaccented   | "Zoe Li"        | 2
  joined       | "ZoëLi"         | 3
}

// The first two have accounts, and rename themselves. The others are invited, perhaps again.
type Asker = manager | ann | cy | di
type Asks = List<(Asker, Spelling)> where it.size <= 8

test "a name is refused exactly when another account has it, however it's asked for" (asks: Asks) {
  set_time_limit(5m)
  play(() => {
    (manager, (ann, _)) = (signed_in("manager"), invited("ann"))
    change_name(ann, Spelling.zoe.text)
    var held = Map<Asker, Spelling>()
    (held[:manager], held[:ann]) = (:manager, :zoe)
    for (asker, wanted) in asks {
      refusal = {
        match asker {
          :manager => change_name(manager, wanted.text)
          :ann => change_name(ann, wanted.text)
          else =>
            manager.send(Server.people.invite(wanted.text, "{asker.name}@example.com", :staff))
        }

        Text("")
      } catch e {
        e.message
      }

      is_taken = held.any((other, it) => other != asker and it.person == wanted.person)
      expect refusal == if is_taken { taken } else { "" }
      if not is_taken { held[asker] = wanted }
      expect listed_names(manager).sorted() == held.map((_, it) => Text(it.text)).sorted()
    }
  })
}
