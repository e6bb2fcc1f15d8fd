// The requests to take over a guest, which a host answers on the standings screen.
import calls
import extra/data_table/pagination { Pagination }
import widgets/dialog
import ../../share/paging { Page }
import ../../src/takeovers { Proposal, Request }
import ./figures

// Any member can ask for every guest, and that mustn't bury the table.
const page_size = 4

pub view TakeoverRequests(club_id: Str, requests: [Request]) {
  var wanted_page = 1
  live page = Page(requests.size, page_size, @wanted_page)

  shown = requests[@page.start..@page.end]

  <section>
    <h2>"Requests to take over a guest"</h2>
    <ul class="list requests">
      for request in shown key "{request.proposal.member_id} {request.proposal.guest_id}" {
        <RequestRow club_id={club_id} request={request}/>
      }
    </ul>
    if @page.page_count > 1 {
      <Pagination
        page={@page.number}
        page_count={@page.page_count}
        on.change={@wanted_page = value}
      />
    }
  </section>
}

view RequestRow(club_id: Str, request: Request) {
  live decision = calls.deciding_on(request.proposal)
  live guest = figures.labeled(request.guest_name, true)
  live record = record_of(request.proposal)

  action approve() {
    skip if running

    detail = "This is final, and can't be undone. {request.member_name} gets the guest's seat in every game of this season. The guest has {@record}."
    if await dialog.confirm(
      "Let {request.member_name} take over {@guest}?",
      detail: detail,
      accept: "Approve for good",
      is_destructive: true,
    ) {
      await Server.takeovers.approve(club_id, @decision.seen)
    }
  }

  <li>
    <div>
      "{request.member_name} asks to take over "
      <a href="/clubs/{club_id}/players/{request.proposal.guest_id}">{@guest}</a>
      <small>{@record}</small>
    </div>
    if request.may_decide {
      <span class="row">
        <button aria-label="Approve {request.member_name} for {@guest}" on.click={approve()}>
          "Approve"
        </button>
        <button
          class="ghost"
          aria-label="Decline {request.member_name} for {@guest}"
          on.click={await Server.takeovers.decline(club_id, @decision.seen)}
        >
          "Decline"
        </button>
      </span>
    } else {
      <span class="badge">"For another host"</span>
    }
  </li>
}

fn record_of(proposal: Proposal) -> Text {
  games = proposal.games.with_noun("counted game", "counted games")
  unit = if proposal.points.abs() == 1 { "point" } else { "points" }
  "{games} and {figures.signed(proposal.points)} {unit} this season"
}
