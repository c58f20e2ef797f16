// What each key does on each screen. The terminal library moves through the list and scrolls.
import extra/term_ui as ui
import extra/tui { Event, Key }
import ./app { App, Screen }
import ./attempt { Command }
import ./dial { Dial }
import ./force { Notation }
import ./terminal_input

// A shortcut's first key is the one that's shown with its hint.
table Shortcut    | keys: [Key] {
  dive            | [:enter]
  toggle_slate    | [:char('s')]
  show_answer     | [:char('a')]
  close_answer    | [:escape]
  restart         | [:char('r')]
  show_chart      | [:char('w'), :escape]
  switch_notation | [:char('d')]
  show_rules      | [:char('?')]
  close_rules     | [:escape, :char('?')]
  quit            | [:char('q')]
}

// In the order of their hints. A key that's a shortcut on a screen is never typed there.
table shortcuts_on(screen: Screen) -> List<Shortcut> {
  :chart    => [:dive, :show_rules, :quit]
  :dive     => [
    :toggle_slate,
    :show_answer,
    :restart,
    :show_chart,
    :switch_notation,
    :show_rules,
    :quit,
  ]
  :answer   => [:close_answer, :switch_notation, :show_rules, :quit]
  :rules(_) => [:close_rules, :quit]
}

fn Shortcut.hint(self, notation: Notation) -> Str {
  match self {
    :dive => "dive"
    :toggle_slate => "slate"
    :show_answer => "answer"
    :close_answer | :close_rules => "back"
    :restart => "restart"
    :show_chart => "wrecks"
    :switch_notation => if notation is :fractions { "decimals" } else { "fractions" }
    :show_rules => "rules"
    :quit => "quit"
  }
}

fn Shortcut.run(self, edit app: App) {
  match self {
    :dive => app.dive()
    :toggle_slate => app.apply(:toggle_slate)
    :show_answer => app.request_answer()
    :close_answer => app.close_answer()
    :restart => app.request(:restart)
    :show_chart => app.show_chart()
    :switch_notation => app.switch_notation()
    :show_rules => app.show_rules()
    :close_rules => app.close_rules()
    :quit => app.request(:quit)
  }
}

// Takes the screen's keys, when no question is open.
pub fn take_keys(edit app: App) {
  shortcuts = shortcuts_on(app.screen)
  terminal_input.on_key(event => not is_one_of(shortcuts, event) and edit_field(edit app, event))
  for shortcut in shortcuts {
    for at, key in shortcut.keys {
      hint = if at == 0 { shortcut.hint(app.notation) } else { "" }
      if ui.is_pressed(key, help: hint) { shortcut.run(edit app) }
    }
  }
}

// Takes any key or paste as the reply to the open question, apart from Ctrl-C, which quits.
pub fn take_reply(edit app: App) {
  terminal_input.on_key(event => {
    if event is :key(:char('c'), :ctrl) { return false }

    app.reply(event is :key(:char('y'), :plain))
    true
  })
}

fn is_one_of(shortcuts: [Shortcut], event: Event) -> Bool {
  event is :key(key, :plain) and shortcuts.any(shortcut => shortcut.keys.has(key))
}

// Returns false if the screen has no field that takes the event.
fn edit_field(edit app: App, event: Event) -> Bool {
  match app.screen {
    :chart => {
      edit dial = app.chart.dial() else return false
      turn_dial(edit dial, event)
    }
    :dive => give_orders(edit app, event)
    :answer | :rules(_) => false
  }
}

fn turn_dial(edit dial: Dial, event: Event) -> Bool {
  match event {
    :key(:backspace, :plain) => dial.backspace()
    :key(:char(key), :plain) => dial.type_keys("{key}")
    :key(:left, :plain) => dial.step(-1)
    :key(:right, :plain) => dial.step(1)
    :paste(text) => dial.type_keys(pasted_keys(text))
    else => return false
  }

  true
}

fn give_orders(edit app: App, event: Event) -> Bool {
  match event {
    :key(:backspace, :plain) => app.apply(:backspace)
    :key(:char(key), :plain) => app.apply(typing(key))
    :key(:up | :left, :plain) | :key(:tab, :shift) => app.apply(:previous_bag)
    :key(:down | :right | :tab, :plain) => app.apply(:next_bag)
    :key(:enter, :plain) => app.apply(:confirm)
    :paste(text) => for key in pasted_keys(text).chars { app.apply(typing(key)) }
    else => return false
  }

  true
}

fn typing(key: Char) -> Command {
  match key {
    '+' => :add
    '-' => :vent
    ' ' => :space
    else => if key.to_digit(10) is some(digit) { :digit(digit) } else { :stray(key) }
  }
}

// Drops the line ends and tabs around a paste. Its spaces stay, since they may split a number.
fn pasted_keys(text: Str) -> Text {
  rest = text.trim_start()
  inside = rest.trim_end()
  (before, after) = (text[..text.size - rest.size], rest[inside.size..])
  " ".repeat(before.count(" ")) + inside + " ".repeat(after.count(" "))
}
