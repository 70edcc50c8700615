import server/scenarios { TestClient, stored_rows }
import ./account { signed_in }
import ./entries { entered, save_entry }
import ./main { play }
import ./partnerships { send_accept, send_ask }
import ./people
import ./rosters { partner_id }
import ./samples { daily, gusev }
import ./setup { change_campaign }
import ./worked_days { wait_until }

with scenarios

pub data Member { id: Text, client: TestClient }

pub data Crew { id: Text, ann: Member, bo: Member, cy: Member, di: Member, eve: Member }

// Mobility planners in Gusev. Ann has days 1 and 2, and her partner Bo has day 3. Cy can work days
// 4, 5 and 6, Di 4 and 5, and Eve 5 and 6.
pub fn gusev_crew() -> Crew {
  id = signed_in("admin").send(Server.setup.add(gusev()))
  crew = Crew {
    ann: member(id, "ann", "08:00", "18:00"),
    bo: member(id, "bo", "12:00", "20:00"),
    cy: member(id, "cy", "14:00", "02:00"),
    di: member(id, "di", "14:00", "01:59"),
    eve: member(id, "eve", "16:00", "02:00"),
    id,
  }

  pair_up(crew.id, crew.ann, crew.bo)
  crew
}

pub fn member(id: Str, name: Str, from: Str, until: Str) -> Member {
  (client, user_id) = people.invited(name)
  save_entry(client, id, daily(from, until))
  Member { id: user_id, client }
}

fn Member.name(self) -> Text { @client.send(Server.account.my_name()) }

pub fn pair_up(id: Str, asker: Member, asked: Member) {
  send_ask(id, asker.client, asked.name())
  send_accept(id, asked.client, asker.name())
}

// The tests number days from 1, as the page does.
fn indexes(days: [Size]) -> List<Size> { days.map(day => day - 1) }

pub fn Member.asks(self, id: Str, colleague: Member, days: [Size]) {
  @client.send(Server.stand_ins.ask(id, partner_id(id, @client), colleague.id, indexes(days)))
}

pub fn Member.withdraws(self, id: Str, colleague: Member, days: [Size]) {
  @client.send(Server.stand_ins.withdraw(id, partner_id(id, @client), colleague.id, indexes(days)))
}

// Who qualifies for which days. A day that's waiting has a question mark.
pub fn Member.offered(self, id: Str) -> List<Text> {
  @client.send(Server.stand_ins.offered(id)).map(it => {
    days = it.days.map(day => "{day + 1}{if it.asked.has(day) { "?" } else { "" }}")
    "{it.planner.name} {days.join(" ")}"
  })
}

test "a pair is offered those of their specialty whose hours contain an open day's shift" {
  play(() => {
    Crew { id, ann, bo, cy, .. } = gusev_crew()
    _ = entered(id, "fay", daily("00:00", "00:00"), "Arm")
    _ = member(id, "gus", "08:00", "20:00")
    expect ann.offered(id) == ["cy 4 5 6", "di 4 5", "eve 5 6"]
    expect bo.offered(id) == ann.offered(id) and cy.offered(id).is_empty()
    wait_until(13, "14:00")
    expect ann.offered(id) == ["cy 5 6", "di 5", "eve 5 6"]
  })
}

test "asking is refused whole, with the reason, if the colleague doesn't qualify for a day" {
  play(() => {
    Crew { id, ann, bo, cy, di, .. } = gusev_crew()
    fay = member(id, "fay", "00:00", "00:00")
    expect ann.asks(id, di, [5, 6]) fails e and e.message.starts_with("di isn't free on day 6.")
    expect ann.asks(id, fay, [4, 3]) fails e and e.message == "Day 3 isn't open."
    expect ann.asks(id, fay, [4, 7]) fails e and e.message == "This campaign has no such day."
    save_entry(fay.client, id, daily("00:00", "00:00"), "Arm")
    for unfit in [fay, copy ann, bo, Member { ..cy, id: "nobody" }] {
      expect ann.asks(id, unfit, [4]) fails e and e.message.contains("of your specialty")
    }

    wait_until(13, "14:00")
    expect ann.asks(id, cy, [5, 4]) fails e and e.message == "Day 4 has already begun."
    expect stored_rows("waiting_days").is_empty()
  })
}

test "either partner asks, and either withdraws" {
  play(() => {
    Crew { id, ann, bo, cy, di, .. } = gusev_crew()
    ann.asks(id, cy, [4, 5, 6])
    bo.asks(id, di, [4, 5])
    bo.asks(id, cy, [4, 4])
    bo.withdraws(id, cy, [4, 6])
    expect ann.offered(id) == ["cy 4 5? 6", "di 4? 5?", "eve 5 6"]
  })
}

test "nobody asks or withdraws for a pair that they aren't in, not even a lead" {
  play(() => {
    Crew { id, ann, bo, cy, di, .. } = gusev_crew()
    ann.asks(id, cy, [4])
    for outsider in [di.client, signed_in("admin")] {
      expect outsider.send(Server.stand_ins.ask(id, bo.id, cy.id, [4])) fails e
        and e.kind is :forbidden
      expect outsider.send(Server.stand_ins.withdraw(id, bo.id, cy.id, [3])) fails e
        and e.kind is :forbidden
    }
  })
}

type Lapse = new_hours | new_specialty | own_seat | pair_can | pair_splits | day_dropped | new_times

test "a waiting day lapses for good once its colleague doesn't qualify" {
  lapse = each(Lapse.all)
  play(() => {
    Crew { id, ann, bo, cy, di, .. } = gusev_crew()
    ann.asks(id, cy, [6])
    match lapse {
      :new_hours => for until in ["01:59", "02:00"] {
        save_entry(cy.client, id, daily("14:00", until))
      }
      :new_specialty => {
        save_entry(cy.client, id, daily("14:00", "02:00"), "Arm")
        save_entry(cy.client, id, daily("14:00", "02:00"))
      }
      :own_seat => {
        pair_up(id, cy, di)
        di.client.send(Server.partnerships.end(id, cy.id))
      }
      :pair_can => for until in ["02:00", "20:00"] {
        save_entry(bo.client, id, daily("12:00", until))
      }
      :pair_splits => {
        bo.client.send(Server.partnerships.end(id, ann.id))
        pair_up(id, ann, bo)
      }
      :day_dropped => {
        change_campaign(id, campaign => { campaign.timing.day_count = 5 })
        change_campaign(id, campaign => { campaign.timing.day_count = 6 })
      }
      :new_times => change_campaign(id, campaign => { campaign.timing.length.hours = 7 })
    }

    expect ann.offered(id)[0] == "cy 4 5 6" and stored_rows("waiting_days").is_empty()
  })
}

test "a waiting day outlasts changes that leave its colleague qualified" {
  play(() => {
    Crew { id, ann, bo, cy, .. } = gusev_crew()
    ann.asks(id, cy, [4, 5, 6])
    save_entry(cy.client, id, daily("14:00", "01:59"))
    ann.client.send(Server.rosters.even_out(id, bo.id))
    change_campaign(id, campaign => { campaign.timing.day_count = 7 })
    expect ann.offered(id)[0] == "cy 4? 5?"
  })
}
