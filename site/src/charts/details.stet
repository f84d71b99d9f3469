// The map, with the night's details in tabs below it.
import extra/panes { Pane, Panes }
import widgets/tabs
import ../map/map { DistrictMap }
import ../rules/clock { time_text }
import ../rules/district { Village }
import ../rules/drill { Drill }
import ../rules/journal { Journal }
import ../rules/trips { Trip }
import ./gauges { Gauges }
import ./guide { Guide }
import ./roads { RoadTable }
import ./timeline { Timeline }

table Tab  | title: Str {
  timeline | "Timeline"
  roads    | "Roads"
  gauges   | "Gauges"
  log      | "Log"
  guide    | "Guide"
}

const layout = [Pane { label: "Map", least: 200 }, Pane { label: "Details", size: 255, least: 44 }]

pub view MapAndDetails(
  drill: Drill,
  planned: [Trip] = [],
  proposed: [Trip] = [],
  on.choose: Village,
) {
  var shown = Tab.timeline

  <Panes panes={layout} is_stacked>
    view pane(index) {
      if index == 0 {
        <DistrictMap drill={drill} proposed={proposed} on.choose={on.choose(value)}/>
      } else {
        <div class="details">
          <tabs.Tabs
            id="details"
            aria-label="Details"
            items={Tab.all}
            selected={@shown}
            on.select={@shown = value}
          >
            view label(tab) { {tab.title} }
          </tabs.Tabs>
          <tabs.Panel id="details" class="sheet">
            match @shown {
              :timeline => <Timeline drill={drill} planned={planned}/>
              :roads => <RoadTable drill={drill}/>
              :gauges => <Gauges drill={drill}/>
              :guide => <Guide outlook={drill.night.script().outlook}/>
              :log => <EventLog journal={drill.journal}/>
            }
          </tabs.Panel>
        </div>
      }
    }
  </Panes>
}

view EventLog(journal: Journal) {
  if journal.notes.is_empty() {
    <p class="nothing">"Orders, closures and arrivals will be listed here."</p>
  }
  <ol class="log">
    for i, note in reverse journal.notes key i {
      <li
        class.bad={
          note.event is :blocked(_, _)
            | :patrol_blocked(_)
            | :closed(_)
            | :cut_off(_, _)
            | :went_silent(_)
            | :silent_again(_)
        }
      >
        <span class="time">"{time_text(note.minute)} "</span>{note.event.text()}
      </li>
    }
  </ol>
}
