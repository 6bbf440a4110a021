// One case, with its reports on one side and its answer on the other.
import icons { Icon }
import widgets/relative_time { RelativeTime }
import ../../share/barcode
import ../../share/scale
import ../../src/cases { CaseFile, CaseReport }
import ./answer_card { ClerkAnswerCard, OutcomeBadge }
import ./answer_form { AnswerForm }
import ./layout { Shell }
import ./parts { Digits, ProductDigits, money }
import ./price_tags { ClerkTag }
import ./wording { queue_title }

view CaseScreen(id: Text) at "/cases/{id}" in Shell {
  live file = await Server.cases.get(id)

  <title>"Case {@file.code}"</title>
  <a class="back" href="/cases?queue={@file.queue.name}">
    <Icon name={icons.arrow_left}/>
    {queue_title(@file.queue)}
  </a>
  <div class="case">
    <div class="stack">
      <h1><ProductDigits code={@file.code}/></h1>
      <p class="alert diagnosis" class.warning={not barcode.passes_check(@file.code)}>
        {diagnosis(@file)}
      </p>
      if @file.answer is none and @file.evidence.listed is some(product) {
        <ClerkTag product={product}/>
      }
      <h2 class="reach">
        "{@file.reports.size.with_noun("report", "reports")} from "
        {@file.store_count.with_noun("store", "stores")}
      </h2>
      <ul class="list">
        for report in @file.reports key (report.store, report.number) {
          <ReportRow report={report}/>
        }
      </ul>
    </div>
    <div class="stack">
      if @file.answer is some(answer) {
        <div class="row"><h2>"The answer"</h2><OutcomeBadge answer={answer}/></div>
        <ClerkAnswerCard answer={answer}/>
      } else {
        <AnswerForm file={@file}/>
      }
      if @file.other_answer is some(other) {
        <div class="row">
          <h3>"Another case for this code"</h3><OutcomeBadge answer={other}/>
        </div>
        <ClerkAnswerCard answer={other}/>
      }
    </div>
  </div>
}

fn diagnosis(file: CaseFile) -> Text {
  if not barcode.passes_check(file.code) {
    expected = barcode.expected_check_digit(file.code)
    return "The check digit fails: the other digits call for {expected}. This code can't be a product."
  }

  if scale.is_weighed(file.code) {
    verb = if file.evidence.listed is none { "isn't" } else { "is" }
    return "These are a scale's labels, for a weighed item that {verb} on the price list."
  }

  if file.evidence.listed is none {
    "The check digit is right, but the code isn't on the price list."
  } else {
    "The check digit is right, and the code is on the price list."
  }
}

view ReportRow(report: CaseReport) {
  <li>
    <div>
      <span class="words">{report.words}</span>
      if scale.is_label(report.code) {
        <div class="row pack">
          <Digits code={report.code}/>
          if scale.pack(report.code) is some(pack) {
            <strong>{money(pack.price)}</strong>
          } else {
            <span class="muted">"No pack price"</span>
          }
        </div>
      }
      <small>"{report.store} · {report.cashier} · No. {report.number}"</small>
    </div>
    <RelativeTime at={report.made_at} is_past={true} class="muted"/>
  </li>
}
