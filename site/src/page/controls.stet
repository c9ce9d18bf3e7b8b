// What the viewer can do by a button or a key.
import icons { Drawing, Icon }
import widgets/shortcuts { Command }
import ./canopy_window
import ./field_notes { FieldNotes }
import ./guide { Guide }
import ./session
import ./viewing { Settings }

type Action = follow | pause | hurry | dim | rain | bloom | wipe | notes | guide

const commands: List<Command<Action>> = [
  Command { id: :follow, label: "Follow a spy", keys: "s" },
  Command { id: :pause, label: "Pause", keys: "p" },
  Command { id: :hurry, label: "Hurry", keys: "h" },
  Command { id: :dim, label: "Dim the leaves", keys: "d" },
  Command { id: :rain, label: "Call the rain", keys: "r" },
  Command { id: :bloom, label: "Open blossoms in the middle", keys: "b" },
  Command { id: :wipe, label: "Wipe across the middle", keys: "w" },
  Command { id: :notes, label: "Field notes", keys: "n" },
  Command { id: :guide, label: "Guide", keys: "?" },
]

var listener = shortcuts.Listener()
var is_guide_open = false
var are_notes_open = false

// The listener would leave its keys to an order's menu, which has no use for these.
pub fn press_key(event: KeyEvent) {
  if @listener.press(KeyEvent { ..event, in_text_field: false }, commands) is some(chosen) {
    run(chosen)
  }
}

fn run(chosen: Action) {
  now = session.settings
  match chosen {
    :follow => session.ask(:toggle_stakeout)
    :pause => session.change(Settings { ..now, is_paused: not now.is_paused })
    :hurry => session.change(Settings { ..now, is_hurried: not now.is_hurried })
    :dim => session.change(Settings { ..now, is_dim: not now.is_dim })
    :rain => session.ask(:rain)
    :bloom => session.ask(:open_in_middle)
    :wipe => session.ask(:wipe_middle)
    :notes => @are_notes_open = true
    :guide => @is_guide_open = true
  }
}

pub view Toolbar() {
  <div
    class="toolbar"
    role="group"
    aria-label="Controls"
    on.keydown={canopy_window.press_key(event)}
  >
    <button
      class="ghost follow"
      aria-label="Follow a spy"
      aria-pressed={session.dossier is not none}
      on.click={run(:follow)}
    >
      <Icon name={icons.scan_eye}/><span>"Follow a spy"</span>
    </button>
    <Tool does={:pause} icon={icons.pause} is_on={session.settings.is_paused}/>
    <Tool does={:hurry} icon={icons.fast_forward} is_on={session.settings.is_hurried}/>
    <Tool does={:dim} icon={icons.moon} is_on={session.settings.is_dim}/>
    <Tool does={:rain} icon={icons.cloud_rain}/>
    <Tool does={:notes} icon={icons.notebook_pen}/>
    <Tool does={:guide} icon={icons.circle_question_mark}/>
  </div>
  if @are_notes_open and session.report is some(report) {
    <FieldNotes colonies={report.colonies} on.close={@are_notes_open = false}/>
  }
  if @is_guide_open {
    <Guide on.close={@is_guide_open = false}><shortcuts.Sheet commands={commands}/></Guide>
  }
}

view Tool(does: Action, icon: Drawing, is_on: Bool? = none) {
  command = commands.first_where(command => command.id == does) else return

  <button
    class="ghost icon"
    aria-label={command.label}
    aria-pressed={is_on}
    data-tip={command.label}
    data-tip-keys={command.keys.upper_ascii()}
    on.click={run(does)}
  >
    <Icon name={icon}/>
  </button>
}
