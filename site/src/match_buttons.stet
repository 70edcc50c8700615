import calls
import widgets/dialog
import ../../src/matches { Match }
import ../../src/partnerships

// What a planner can do about one possible partner.
pub view MatchButtons(id: Text, found: Match) {
  live decision = calls.deciding_on(found.offer)
  live other_id = found.offer.planner_id

  fn decline() {
    detail = "They won't be able to ask again, but you can still ask them."
    if await dialog.confirm(
      "Decline {found.name}'s request?",
      detail: detail,
      accept: "Decline request",
    ) {
      await Server.partnerships.decline(id, @other_id)
    }
  }

  match found.standing {
    :not_asked | :i_declined => {
      if found.standing is :i_declined { <span class="badge">"You declined"</span> }
      <button
        aria-label="Ask {found.name} to pair up"
        on.click={await Server.partnerships.ask(id, @decision.seen)}
      >
        "Ask to pair up"
      </button>
    }
    :i_asked => {
      <span class="badge warning">"Waiting"</span>
      <button
        aria-label="Withdraw your request to {found.name}"
        on.click={await Server.partnerships.withdraw(id, @other_id)}
      >
        "Withdraw"
      </button>
    }
    :they_asked => {
      <button aria-label="Decline {found.name}" on.click={await decline()}>"Decline"</button>
      <button
        class="primary"
        aria-label="Accept {found.name}"
        on.click={await Server.partnerships.accept(id, @decision.seen)}
      >
        "Accept"
      </button>
    }
    :they_declined => <span class="badge">"They declined"</span>
  }
}
