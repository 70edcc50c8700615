// What a team lead does and sees. The admin is the lead.
import calls { Edit }
import ../../share/campaign { Campaign }
import ../coverage { Cover }
import ../setup
import ./accounts { signed_in }
import ./samples { jezero }

// Returns its id.
pub fn add_campaign(campaign: Campaign) -> Text {
  signed_in("admin").send(Server.setup.add(campaign))
}

pub fn add_jezero() -> Text { add_campaign(jezero()) }

pub fn change_campaign(id: Str, make_edit: fn(edit Campaign)) {
  lead = signed_in("admin")
  was = lead.send(Server.setup.to_edit(id))
  var now = copy was
  make_edit(edit now)
  _ = lead.send(Server.setup.update(id, Edit.of(was, now)))
}

// Who the lead is told has each day, whether on a roster, as a stand-in or from a partnership that
// has ended.
pub fn takers_in(cover: Cover) -> List<Text> {
  List.filled_by(cover.covered.size, day => {
    names = cover.worked.filter(it => it.days[day]).map(it => it.planner.name)
      + cover.pairs.filter(it => it.takers[day] == :first).map(it => it.first.name)
      + cover.pairs.filter(it => it.takers[day] == :second).map(it => it.second.name)
      + cover.pairs.filter_map(it => it.stand_ins[day]?.name)
    names.join("+")
  })
}

// The same in one text, with a dot for a day that's open.
pub fn who_covers(id: Str, specialty: Int = 0) -> Text {
  cover = copy signed_in("admin").send(Server.coverage.by_specialty(id))[specialty]
  names = takers_in(cover)
  expect cover.covered == names.map(name => name != "")
  names.map(name => if name == "" { "." } else { copy name }).join(" ")
}
