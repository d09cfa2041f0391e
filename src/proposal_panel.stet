// Draws the proposals, each with the number that accepts it.
import unicode
import extra/term_ui as ui
import extra/tui { Run, Style }
import ./app { App }
import ./clock
import ./merges { Merge }
import ./proposals { Proposal }
import ./rescues { Rescue }

pub fn show(app: App) {
  if app.proposals.is_empty() { return }
  ui.panel("{title(app.proposals)} · press a number", padding: (1, 0), () => {
    for rank, proposal in app.proposals {
      ui.with_size(height: :fixed(1), (width, _) => match proposal {
        :rescue(rescue) => rescue_row(app, rank, rescue)
        :merge(merge) => merge_row(app, rank, merge, width)
      })
    }
  })
}

pub fn key_for(rank: Size) -> Char { Char('1' + u8(rank)) }

fn title(shown: [Proposal]) -> Str {
  if shown.all(proposal => proposal is :merge(_)) {
    "Merges that save time"
  } else if shown.all(proposal => proposal is :rescue(_)) {
    "Rescues"
  } else {
    "Rescues, and merges that save time"
  }
}

// The question comes last, since it may be cut.
fn rescue_row(app: App, rank: Size, rescue: Rescue) {
  wait = clock.format_span(rescue.starts - app.clock.now)
  question = app.office.questions[rescue.question]
  numbered(rank, [
    Run { text: "rescue, to wait {wait.pad_end(4)} ", style: Style { color: :green } },
    Run { text: "{app.names([rescue.question])}: " },
    Run { text: question.marked_text(), style: Style { color: :cyan } },
  ])
}

fn merge_row(app: App, rank: Size, merge: Merge, width: Size) {
  saved = clock.format_span(merge.saved)
  question = app.office.questions[merge.huddle[0]]
  ui.row(gap: 2, () => {
    numbered(rank, [
      Run { text: "saves {saved.pad_end(4)} ", style: Style { color: :green } },
      Run { text: unicode.fit(question.text, 26), style: Style { color: :cyan } },
      Run { text: " {app.names(merge.huddle)}" },
    ])

    // A delay takes its room from the huddle's names. Its own name comes last, since it may be cut.
    if merge.delay is some(delay) {
      text = "{clock.format_span(delay.span)} later for {app.names([delay.question])}"
      ui.label(text, style: Style { color: :yellow, bold: true }, width: :at_most(width / 3))
    }
  })
}

fn numbered(rank: Size, runs: List<Run>) {
  number = Run { text: "{key_for(rank)} ", style: Style { bold: true } }
  ui.styled_text([number] + runs, wraps: false, width: :fill)
}
