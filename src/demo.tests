// A campaign of a realistic size, to look at in screenshots:
//
//     echo 'demo().maya.open_tab("/").screenshot("home")' | stet eval src/main.stet
import ../share/campaign { Campaign, Drift, ShiftLength, Timing }
import ../share/hours { Hours, TimeOff }
import ./agenda
import ./helpers/lead { add_campaign }
import ./helpers/member { Member, entered }
import ./helpers/samples { at, daily, date }
import ./shifts_off
import ./stand_ins

pub data Demo { id: Text, maya: Member, priya: Member }

const pasadena = "America/Los_Angeles"

// Maya is still looking for a partner, and Priya has one. Maya stands in on some of Priya's open
// days, and has been asked for more. Priya has taken two shifts off.
pub fn demo() -> Demo {
  id = add_campaign(delta_traverse())
  holiday = TimeOff { id: 1, first: date("2027-04-05"), last: date("2027-04-07") }
  maya =
    entered(id, "Maya Okafor", Hours { ..local(pasadena, "05:00", "23:00"), time_off: [holiday] })
  priya = entered(id, "Priya Raman", local(pasadena, "11:00", "04:00"))
  tomas = entered(id, "Tomas Iglesias", local("Europe/Madrid", "07:00", "23:30"))
  lena = entered(id, "Lena Marchetti-Dubois", local("Europe/Paris", "06:00", "00:00"))
  _ = entered(id, "Jun Watanabe", local("Australia/Sydney", "06:00", "23:00"))
  _ = entered(id, "Sam Whitfield", local(pasadena, "07:00", "20:00"))
  _ = entered(id, "Noor Haddad", local(pasadena, "07:00", "22:00"), "Robotic arm")
  priya.pairs_with(id, lena)
  tomas.asks_to_pair(id, maya)
  free = priya.send(Server.stand_ins.offered(id))
      .first_where(it => it.planner.name == "Maya Okafor")
    else panic("Maya can't stand in")
  priya.send(Server.stand_ins.ask(id, priya.partner_id(id), free.planner.id, free.days))
  asked = maya.send(Server.stand_ins.waiting(id)).map(it => it.asked)
  maya.send(Server.stand_ins.accept(id, asked[..asked.size / 2]))
  duties = priya.send(Server.agenda.mine())
  for duty in [copy duties[3], copy duties[8]] {
    priya.send(Server.shifts_off.take_off(id, duty.day, duty.shift))
  }

  Demo { id, maya, priya }
}

fn delta_traverse() -> Campaign {
  timing = Timing {
    zone: pasadena,
    first_date: date("2027-02-24"),
    first_start: at("08:00"),
    drift: Drift { minutes: 39, seconds: 35 },
    length: ShiftLength { hours: 8, minutes: 0 },
    day_count: 90,
  }

  Campaign {
    name: "Jezero delta traverse",
    specialties: ["Mobility", "Robotic arm", "Sampling"],
    timing,
  }
}

fn local(zone: Str, from: Str, until: Str) -> Hours { Hours { ..daily(from, until), zone } }
