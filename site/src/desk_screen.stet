// A cashier's screen, which has the form for a new report beside their store's earlier ones.
import calls
import extra/data_table/pagination { Pagination }
import widgets/dialog
import widgets/relative_time { RelativeTime }
import widgets/tabs
import ../../share/searching { max_search }
import ../../src/account
import ../../src/reports { Showing, StoreReport }
import ./answer_card { CashierAnswerCard, OutcomeBadge }
import ./layout { Shell }
import ./parts { Digits }
import ./report_form { ReportForm }

view DeskScreen(
  edit showing: Showing = :everything,
  edit search: Text = "",
  edit page: Int = 1,
) at "/desk" in Shell {
  live me = await Server.account.me()
  live found = await Server.reports.list(showing: @showing, search: @search, page: @page)

  <title>"Report an item"</title>
  <div class="desk">
    <ReportForm/>
    <div class="stack">
      <div class="row">
        <h2>"Reports from {@me.store else "your store"}"</h2>
        <input
          type="search"
          aria-label="Search reports"
          placeholder="Search"
          maxlength={max_search}
          value={edit @search}
          on.input={@page = 1}
        />
      </div>
      <tabs.Tabs
        id="showing"
        aria-label="Reports"
        items={Showing.all}
        selected={@showing}
        on.select={(@showing, @page) = (value, 1)}
      >
        view label(tab) { "{tab_title(tab)}" }
      </tabs.Tabs>
      <tabs.Panel id="showing"><ReportList listed={@found.reports}/></tabs.Panel>
      if @found.page_count > 1 {
        <Pagination
          page={Size(@page.clamp(1, @found.page_count))}
          page_count={@found.page_count}
          on.change={@page = value}
        />
      }
    </div>
  </div>
}

table tab_title(showing: Showing) -> Str {
  :everything => "All reports"
  :waiting    => "Still waiting"
  :answered   => "Latest answers"
}

view ReportList(listed: [StoreReport]) {
  if listed.is_empty() { <p class="empty">"There are no reports to show."</p> }
  <ul class="reports">
    for report in listed key report.entry.number { <ReportCard report={report}/> }
  </ul>
}

view ReportCard(report: StoreReport) {
  live entry = report.entry
  live decision = calls.deciding_on(@entry)

  <li>
    <div class="row">
      <h3>{@entry.words}</h3>
      <OutcomeBadge answer={report.answer}/>
    </div>
    <div class="row">
      <Digits code={@entry.code}/>
      <small class="muted">
        "No. {@entry.number} · {report.cashier} · "
        <RelativeTime at={report.made_at} is_past={true}/>
      </small>
      if report.may_withdraw {
        <button
          class="ghost small end"
          aria-label="Withdraw report {@entry.number}"
          on.click={
            if await dialog.confirm("Withdraw “{@entry.words}”?", accept: "Withdraw it") {
              await Server.reports.withdraw(@decision.seen)
            }
          }
        >
          "Withdraw"
        </button>
      }
    </div>
    if report.answer is some(answer) {
      <CashierAnswerCard answer={answer} pack={report.pack}/>
    }
  </li>
}
