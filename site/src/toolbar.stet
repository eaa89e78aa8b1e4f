// The buttons along the top, and the keys that stand for them.
import icons { Icon }
import widgets/shortcuts { Command, Listener }
import ./keyboard
import ./overlays
import ./play
import ./sound
import ./taps { Taps }

pub table Tool | label: Str    | keys: Str {
  skip         | "Skip"        | "f"
  hint         | "Hint"        | "h"
  start_over   | "Start over"  | "r"
  shelf        | "Clocks"      | "c"
  workshop     | "Workshop"    | "w"
  sound        | "Sound"       | "s"
  help         | "How to play" | "?"
}

var listener = Listener()
pub live commands = Tool.all.map(tool => Command { id: tool, label: tool.label, keys: tool.keys })

fn use(tool: Tool) {
  match tool {
    :skip => play.skip()
    :hint => play.ask_for_hint()
    :start_over => play.start_over()
    :shelf => overlays.open(:shelf)
    :workshop => overlays.open(:workshop)
    :sound => sound.toggle()
    :help => overlays.open(:help)
  }
}

pub fn key_down(event: KeyEvent) {
  if event.repeat { return }
  if @listener.press(keyboard.latinized(event), @commands) is some(tool) { use(tool) }
}

pub view Toolbar() {
  <SkipButton/>
  <ToolButton tool={:hint} disabled={play.status != :stopped}>
    <Icon name={icons.lightbulb}/>
  </ToolButton>
  <ToolButton tool={:start_over}><Icon name={icons.rotate_ccw}/></ToolButton>
  <ToolButton tool={:shelf}><Icon name={icons.clock}/></ToolButton>
  <ToolButton tool={:workshop}><Icon name={icons.wrench}/></ToolButton>
  <ToolButton tool={:sound} aria-pressed={sound.is_on}>
    <Icon name={if sound.is_on { icons.volume_2 } else { icons.volume_x }}/>
  </ToolButton>
  <ToolButton tool={:help}><Icon name={icons.circle_question_mark}/></ToolButton>
}

// Skip is wanted during a hold, when another finger may be on the clutch button.
view SkipButton() {
  var taps = Taps()

  fn touch(event: BasicEvent) {
    if @taps.hear(event) { use(:skip) }
  }

  <ToolButton
    tool={:skip}
    id="skip"
    disabled={not play.can_skip}
    on.touchstart={touch(event)}
    on.touchmove={touch(event)}
    on.touchend={touch(event)}
    on.touchcancel={touch(event)}
  >
    <Icon name={icons.fast_forward}/>
  </ToolButton>
}

view ToolButton(tool: Tool, children: view(), ...button) {
  <button
    class="ghost"
    aria-label={tool.label}
    aria-keyshortcuts={tool.keys}
    on.click={use(tool)}
    ...
  >
    children()
    <span class="tool-label">{tool.label}</span>
  </button>
}
