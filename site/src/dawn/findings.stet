// The review's table of villages: who got out, and whether the warning came in time.
import fields
import extra/data_table
import ../rules/clock { Minute, span_text, time_text }
import ../rules/review { Finding, Outcome, Review, Verdict }

data Line {
  village: Text,
  sheltered: Text,
  warned: Minute?,
  needed_by: Minute?,
  latest: Minute?,
  verdict: Text,
}

Line is fields.Fields

fn line_for(finding: Finding) -> Line {
  has_closed = not finding.way_out.stays_open()
  Line {
    village: finding.village.title(),
    sheltered: "{finding.tally.sheltered} of {finding.tally.total()}",
    warned: finding.warned,
    needed_by: if has_closed { finding.needed_by } else { none },
    latest: if has_closed { finding.way_out.latest } else { none },
    verdict: verdict_text(finding.verdict),
  }
}

fn verdict_text(verdict: Verdict) -> Text {
  match verdict {
    :cleared => "Cleared in time"
    :never_warned => "Never warned"
    :warned_late(minutes) => "Warned {span_text(minutes)} too late"
    :warned_in_time => "Warned in time, but not cleared"
    :not_needed => "Warned, but the road held"
    :left_alone => "The road held"
  }
}

table tone(verdict: Verdict) -> Literal {
  :cleared                         => "success"
  :never_warned or :warned_late(_) => "danger"
  :warned_in_time                  => "warning"
  :not_needed or :left_alone       => "plain-verdict"
}

pub view Findings(found: Review) {
  live columns = [
    data_table.column("village", "Village", width: 130),
    data_table.column("sheltered", "Reached shelter", sortable: false, width: 320),
    data_table.column("warned", "Warned", width: 100),
    data_table.column("needed_by", "Needed by", width: 115),
    data_table.column("latest", "Last departure", width: 140),
    data_table.column("verdict", "Verdict", width: 240),
  ]
  live lines =
    data_table.table(found.findings.map(line_for), line => line.village, @columns, is_paged: false)

  <data_table.Table table={@lines} label="Villages" class="findings">
    view cell(line, field) {
      finding = found.findings.first_where(it => it.village.title() == line.village) else return
      match field {
        "village" => <strong>{line.village}</strong>
        "sheltered" => <Residents finding={finding} share={line.sheltered}/>
        "warned" => <Time minute={line.warned} otherwise="Never"/>
        "needed_by" => <Time minute={line.needed_by} otherwise="–"/>
        "latest" => <Time minute={line.latest} otherwise="Stayed open"/>
        else => <span class="badge {tone(finding.verdict)}">{line.verdict}</span>
      }
    }
  </data_table.Table>
}

view Time(minute: Minute?, otherwise: Str) {
  if minute is some(known) {
    <span class="time">{time_text(known)}</span>
  } else {
    <span class="muted">{otherwise}</span>
  }
}

// There's a dot for each resident.
view Residents(finding: Finding, share: Str) {
  <span class="residents" data-village={finding.village.name}>
    <span class="share time">{share}</span>
    <span class="dots" aria-hidden="true">
      for outcome in Outcome.all {
        for i in 0..finding.people(outcome) key i { <i class="outcome-{outcome.name}"></i> }
      }
    </span>
  </span>
}
