// The people in a scene, and what each of them does and sees. `id` is always a campaign's, and days
// are numbered from 1, as they are on the page.
import calls { Edit, ExportCall, Seen }
import test_tabs { BrowserTab }
import server/scenarios { Reply, TestClient, anonymous, checkpoint }
import ../../share/campaign { Specialty }
import ../../share/hours { Hours }
import ../account { UserName }
import ../agenda
import ../campaigns
import ../entries { Entry }
import ../matches { Offer }
import ../partnerships
import ../people
import ../reset
import ../roles { Role }
import ../rosters
import ../shifts { Shift }
import ../shifts_off
import ../stand_ins { AskedDay }
import ./accounts { id_of, mailed_code, signed_in }
import ./samples { shift_on }

pub data Member { id: Text, name: Text, client: TestClient }

// Someone who has accepted the admin's invitation and signed in. "Maya Okafor" has the address
// maya@example.com.
pub fn invited(name: UserName, role: Role = :planner) -> Member {
  (admin, login, since) = (signed_in("admin"), name.cut(' ').0.lower_ascii(), checkpoint())
  admin.send(Server.people.invite(name, "{login}@example.com", role))
  anonymous().send(Server.reset.set_password(mailed_code(login, since), "a-password"))
  Member { client: signed_in(login), id: id_of(admin, login), name }
}

// The same, once they've joined this campaign.
pub fn entered(id: Str, name: UserName, hours: Hours, specialty: Specialty = "Mobility") -> Member {
  planner = invited(name)
  planner.saves_hours(id, hours, specialty)
  planner
}

pub fn Member.send<T: Owned>(self, call: ExportCall<T>) -> T { @client.send(call) }
pub fn Member.post_call<T: Owned>(self, call: ExportCall<T>) -> Reply { @client.post_call(call) }
pub fn Member.open_tab(self, path: Str) -> BrowserTab { @client.open_tab(path) }

// ## Hours and shifts off

pub fn Member.saves_hours(self, id: Str, hours: Hours, specialty: Specialty = "Mobility") {
  change = Edit.of(@send(Server.entries.mine(id)), some(Entry { specialty, hours }))
  _ = @send(Server.entries.save(id, change))
}

// These two go by the times that Elysium starts with, even if the lead has moved its shifts.
pub fn Member.takes_off(self, id: Str, day: Size) {
  @send(Server.shifts_off.take_off(id, day - 1, shift_on(day)))
}

pub fn Member.cancels_off(self, id: Str, day: Size) {
  @send(Server.shifts_off.cancel(id, shift_on(day)))
}

pub fn Member.listed_off(self, id: Str) -> List<Shift> {
  @send(Server.shifts_off.mine(id)).map(it => it.shift)
}

// ## Partners and rosters

// What this planner's ranking shows of a partnership with `other`.
pub fn Member.offer(self, id: Str, other: Member) -> Seen<Offer> {
  found = @send(Server.matches.list(id)).first_where(it => it.name == other.name)
  Seen.of(found?.offer else panic("not a possible partner"))
}

pub fn Member.asks_to_pair(self, id: Str, other: Member) {
  @send(Server.partnerships.ask(id, @offer(id, other)))
}

pub fn Member.agrees_to_pair(self, id: Str, asker: Member) {
  @send(Server.partnerships.accept(id, @offer(id, asker)))
}

pub fn Member.pairs_with(self, id: Str, other: Member) {
  @asks_to_pair(id, other)
  other.agrees_to_pair(id, self)
}

pub fn Member.partner_id(self, id: Str) -> Text {
  @send(Server.rosters.mine(id))?.partner_id else panic("they have no partner")
}

// Who has each day of this planner's roster, with a dot for one that's open.
pub fn Member.takers(self, id: Str) -> List<Text> {
  roster = @send(Server.rosters.mine(id)) else return []
  List.filled_by(roster.days.size, day => match roster.days[day].taker {
    :first => copy @name
    :second => copy roster.partner_name
    :nobody => roster.stand_ins[day]?.name else "."
  })
}

// The same in one text, such as "ann . bo". It's empty if they have no partner.
pub fn Member.roster(self, id: Str) -> Text { @takers(id).join(" ") }

// The days on this planner's list, which have to be those in their calendar file too.
pub fn Member.listed_days(self, id: Str) -> List<Int> {
  days = @send(Server.agenda.mine()).map(duty => duty.day + 1)
  file = @send(Server.agenda.calendar_file(id))
  summary: Text = "SUMMARY:{@send(Server.campaigns.one(id)).campaign.name}: day "
  expect file.lines().filter_map(line => line.strip_prefix(summary)?.to_int()) == days
  days
}

// ## Stand-ins

// Who qualifies for which of this planner's open days. A day that's waiting has a question mark.
pub fn Member.offered(self, id: Str) -> List<Text> {
  @send(Server.stand_ins.offered(id)).map(it => {
    days = it.days.map(day => "{day + 1}{if it.asked.has(day) { "?" } else { "" }}")
    "{it.planner.name} {days.join(" ")}"
  })
}

pub fn Member.asks(self, id: Str, colleague: Member, days: [Size]) {
  @send(Server.stand_ins.ask(id, @partner_id(id), colleague.id, indexes(days)))
}

pub fn Member.withdraws(self, id: Str, colleague: Member, days: [Size]) {
  @send(Server.stand_ins.withdraw(id, @partner_id(id), colleague.id, indexes(days)))
}

fn indexes(days: [Size]) -> List<Size> { days.map(day => day - 1) }

pub fn Member.waiting_days(self, id: Str) -> List<Text> {
  @send(Server.stand_ins.waiting(id)).map(it => "{it.asker_name} {it.asked.day + 1}")
}

// These days as this colleague's screen has them, from everyone or from the one who is named.
pub fn Member.sees(self, id: Str, days: [Size], from: Str? = none) -> List<AskedDay> {
  found = @send(Server.stand_ins.waiting(id))
    .filter(it => days.has(it.asked.day + 1) and (from is none or from == it.asker_name))
  expect found.size >= days.size
  found.map(it => it.asked)
}

pub fn Member.accepts(self, id: Str, days: [Size], from: Str? = none) {
  @send(Server.stand_ins.accept(id, @sees(id, days, from)))
}

pub fn Member.declines(self, id: Str, days: [Size]) {
  @send(Server.stand_ins.decline(id, @sees(id, days)))
}

pub fn Member.releases(self, id: Str, stand_in: Member, day: Size) {
  @send(Server.stand_ins.release(id, stand_in.id, day - 1))
}
