// The wrecks, in the order that teaches the game.
import ./dive { Dive }
import ./load { Chest, Order }
import ./physics { Depth, Litres }

// `answer` is one way to clear the wreck, with the orders for each turn. It sets the par.
pub data Wreck {
  name: Text,
  tip: Text,
  tank: Litres,
  chests: List<Chest>,
  answer: List<List<Order>>,
}

pub fn Wreck.par(self) -> Size { @answer.size }

pub fn Wreck.depth(self) -> Depth {
  @chests.map(chest => chest.seabed).max() else panic("a wreck has a chest")
}

pub fn Wreck.start_dive(self) -> Dive { Dive.new(@tank, @chests) }

pub const all: List<Wreck> = [
  Wreck {
    name: "The Rowing Boat",
    tip: "At 10 m the water squeezes air to half its size, so 60 L just balances this 30 kg chest. "
      + "Type a little more, such as 65, and press Enter. At 5 m that air will have swollen, so work "
      + "out its lift again. To land with 10 kg or less to spare, vent some by typing a minus.",
    tank: 100,
    chests: [Chest { weight: 30, seabed: 10 }],
    answer: [[65], [-15]],
  },
  Wreck {
    name: "The Herring Smack",
    tip: "Two chests, one tank. Weight × bar is the air that balances a chest. A load may rise as "
      + "fast as you like down deep, as long as it stops at 5 m for you to vent.",
    tank: 200,
    chests: [Chest { weight: 20, seabed: 10 }, Chest { weight: 40, seabed: 20 }],
    answer: [[45, 130], [0, 0], [0, -65]],
  },
  Wreck {
    name: "The Wool Barge",
    tip: "There's little air to waste here. Start each chest as gently as you can, and let the "
      + "swelling pay for the speed.",
    tank: 345,
    chests: [
      Chest { weight: 24, seabed: 15 },
      Chest { weight: 45, seabed: 20 },
      Chest { weight: 36, seabed: 25 },
    ],
    answer: [[65, 140, 130], [-15, 0, -10], [0, -70, 0], [0, 0, -65]],
  },
  Wreck {
    name: "The Two Sisters",
    tip: "These two are chained. While the chain is taut and the upper chest has more to spare, "
      + "it tugs the lower one: add their spare lifts, and give each half.",
    tank: 320,
    chests: [Chest { weight: 20, seabed: 15, chain: 5 }, Chest { weight: 80, seabed: 20 }],
    answer: [[55, 235], [-10, -5], [0, -105]],
  },
  Wreck {
    name: "The Miser's Ketch",
    tip: "Lifting each chest by its own bag would take over 180 L, and you haven't got that. "
      + "But a litre lifts more at 10 m than at 20 m, so let A tow B. Leave B enough air to carry "
      + "on alone once A is aboard.",
    tank: 178,
    chests: [Chest { weight: 30, seabed: 10, chain: 10 }, Chest { weight: 40, seabed: 20 }],
    answer: [[85, 85], [-30, 0], [0, 0], [0, -20]],
  },
  Wreck {
    name: "The Bullion Galleon",
    tip: "The heavier the chest, the harder it bolts. Look a turn ahead before you let one go.",
    tank: 1260,
    chests: [
      Chest { weight: 50, seabed: 30 },
      Chest { weight: 90, seabed: 35 },
      Chest { weight: 120, seabed: 40 },
    ],
    answer: [[215, 410, 605], [0, -5, -15], [-60, -70, -60], [-75, -195, -345]],
  },
  Wreck {
    name: "The Leapfrog",
    tip: "A chain works both ways. Send the deepest chest up past its partner, and its swollen "
      + "bag will do the towing for nothing.",
    tank: 435,
    chests: [
      Chest { weight: 28, seabed: 15 },
      Chest { weight: 70, seabed: 25, chain: 10 },
      Chest { weight: 30, seabed: 35 },
    ],
    answer: [[75, 145, 200], [-15, 0, 0], [-15, 0, 0], [0, 0, -135], [0, 0, 0], [0, -35, 0]],
  },
  Wreck {
    name: "The Admiral's Ransom",
    tip: "Four chests, two chains, and 50 L too little to lift them one by one. Good luck won't "
      + "help, as there isn't any.",
    tank: 800,
    chests: [
      Chest { weight: 48, seabed: 15, chain: 15 },
      Chest { weight: 32, seabed: 25 },
      Chest { weight: 54, seabed: 35, chain: 10 },
      Chest { weight: 75, seabed: 40 },
    ],
    answer: [
      [125, 85, 165, 385],
      [-10, 0, 0, 0],
      [-35, 0, 0, 0],
      [0, 0, 0, 0],
      [0, -20, 0, -270],
      [0, -15, -80, 0],
    ],
  },
]
