// A table of every offer that the viewer may see.
import locale
import extra/data_table { DataTable, column }
import ../../src/account
import ../../src/history { Stage }
import ../../src/overview
import ./layout { Shell }
import ./offer_list { Negotiator, WantsOtherTimes }
import ./times { dated_time }

view HistoryScreen() at "/offers" in Shell {
  live me = await Server.account.me()
  live offers = await Server.history.list()
  live left_behind = await Server.overview.left_behind()
  live columns = [
    column("customer", "Customer", cell_class: "wrap"),
    column("negotiator", "Negotiator", filter: @me.is_staff, hidden: not @me.is_staff),
    column("stage", "Status", filter: true),
    column("call", "Call"),
    column("made_at", "Offered"),
  ]
  live table = data_table.table(@offers, offer => offer.id, @columns, default_sort: "-made_at")

  <title>"Offers"</title>
  <main class="flow">
    <h1>
      if @me.is_staff { "All offers" } else { "Your offers" }
    </h1>
    <DataTable table={@table} label="Offers" empty="No offers have been made yet.">
      view cell(offer, field) {
        match field {
          "customer" => <a class="row-link" href="/offers/{offer.id}">{offer.customer}</a>
          "negotiator" => <Negotiator
            name={offer.negotiator}
            is_disabled={@left_behind.open_offers.has(offer.id)}
          />
          "stage" => {
            <StageBadge stage={offer.stage}/>
            if offer.wants_other_times { " "<WantsOtherTimes/> }
          }
          "call" => if offer.call is some(hour) { {dated_time(hour)} }
          "made_at" => "{locale.moment_date(offer.made_at)}"
          else => "{@table.cell_text(offer, field)}"
        }
      }
    </DataTable>
  </main>
}

view StageBadge(stage: Stage) {
  match stage {
    :open => <span class="badge primary">"Open"</span>
    :booked => <span class="badge success">"Booked"</span>
    :withdrawn => <span class="badge">"Withdrawn"</span>
    :canceled => <span class="badge danger">"Canceled"</span>
  }
}
