// The page that explains the rules and the keys.
import extra/term_ui as ui
import ./styles

data Topic { title: Text, body: Text }

const topics = [
  Topic {
    title: "Lift",
    body: "Pressure is 1 bar, plus 1 for each 10 m. A bag lifts its litres ÷ bar in kg. "
      + "What's left after the chest's weight is its spare lift.",
  },
  Topic {
    title: "Moving",
    body: "After your orders, a chest rises 5 m for every 10 kg spare, or part of 10. It sinks 5 m "
      + "for every full 10 kg that it's short.",
  },
  Topic {
    title: "Landing",
    body: "A chest that surfaces with 10 kg or less to spare lands. With more, it spills. "
      + "So stop it at 5 m, and vent.",
  },
  Topic {
    title: "Chains",
    body: "Take the smaller spare from the larger, less 10 kg for each 5 m that the stronger "
      + "chest can gain before the chain is taut. Half of what's left is the tug, which it gives to "
      + "the weaker. A chest that ends up on the seabed just holds the other at the chain's end. A "
      + "chain is unhooked when either chest surfaces.",
  },
  Topic {
    title: "Air",
    body: "Vented air is gone for good, and so is a bag's air at the surface.",
  },
  Topic { title: "Stars", body: "One for all the gold, one for par, one for not using the slate." },
  Topic {
    title: "Keys",
    body: "Type litres to add, or -litres to vent. Arrows choose a bag. Enter goes to the next, "
      + "or takes the turn after the last. Page Up and Down scroll the log. s shows or hides the "
      + "slate. If r, q or another wreck would lose a dive, or q a star, the game asks, and y means "
      + "yes.",
  },
  Topic {
    title: "Grounds",
    body: "Each ground in the list has wrecks 1 to 999. Type a number, or use Left and Right. "
      + "These open water stars are totalled apart.",
  },
  Topic {
    title: "Answer",
    body: "a shows the answer, and Escape goes back. Once you've seen it, that wreck earns one star "
      + "at most until you quit.",
  },
  Topic {
    title: "Sums",
    body: "d switches them to decimals, where one figure is exact, and back.",
  },
]

// There's no room for a border at 80 by 24.
pub fn show() {
  ui.column(height: :fill, padding: (1, 0), () => {
    ui.label("How to lift gold", style: styles.gold, align: :center)
    ui.scroll(
      "rules",
      () => for topic in topics {
        ui.row(() => {
          ui.label(topic.title, style: styles.gold, width: :fixed(9))
          ui.text(topic.body, width: :fill)
        })
      },
    )
  })
}
