import server/scenarios { TestClient, kill, start, wait }
import ./account { joined }
import ./campaigns { add_jezero }
import ./main { play }
import ./samples { daily, day_numbers }

with scenarios

// Makes someone an account, and enters them in the campaign.
pub fn entered(id: Str, name: Str, hours: Hours, specialty: Specialty = "Mobility") -> TestClient {
  planner = joined(name)
  save_entry(planner, id, hours, specialty)
  planner
}

pub fn save_entry(planner: TestClient, id: Str, hours: Hours, specialty: Specialty = "Mobility") {
  change = Edit.of(planner.send(Server.entries.mine(id)), some(Entry { specialty, hours }))
  _ = planner.send(Server.entries.save(id, change))
}

test "an entry belongs to one planner in one campaign, and outlasts a restart" {
  play(() => {
    (id, other_id) = (add_jezero(), add_jezero())
    ann = entered(id, "ann", daily("18:00", "06:00"))
    kill()
    start([])
    expect day_numbers(ann.send(Server.entries.my_fit(id))?.workable else []) == [4, 5, 6]
    expect ann.send(Server.entries.mine(other_id)) is none
    expect joined("bo").send(Server.entries.mine(id)) is none
  })
}

test "an entry needs a real campaign, specialty and time zone" {
  play(() => {
    (id, ann, hours) = (add_jezero(), joined("ann"), daily("09:00", "18:00"))
    expect save_entry(ann, "nothing", hours) fails e and e.kind is :not_found
    expect save_entry(ann, id, hours, "Catering") fails e and e.message.contains("specialties")
    expect save_entry(ann, id, Hours { ..hours, zone: "Mars" }) fails e
      and e.message.contains("time zone")
  })
}

test "hours from a form that's out of date don't overwrite newer ones" {
  play(() => {
    id = add_jezero()
    ann = entered(id, "ann", daily("09:00", "18:00"))
    as_it_was = ann.send(Server.entries.mine(id))
    save_entry(ann, id, daily("06:00", "18:00"))
    late = Edit.of(as_it_was, some(Entry { specialty: "Arm", hours: daily("09:00", "18:00") }))
    expect ann.send(Server.entries.save(id, late)) fails e and e.code == "changed_elsewhere"
  })
}

test "nobody joins or leaves a campaign that has finished" {
  play(() => {
    id = add_jezero()
    ann = entered(id, "ann", daily("09:00", "18:00"))
    wait(9 * 24h)
    expect ann.send(Server.entries.leave(id)) fails e and e.message.contains("has finished")
    expect entered(id, "bo", daily("09:00", "18:00")) fails e and e.message.contains("has finished")
  })
}
