// Who lives behind the windows. Their evenings follow the lights that the player worked out.
import random
import ../rules/address { Address, Hour }
import ../rules/puzzle { Answer }

pub table Pursuit | outing: Str {
  pianist         | "Out, turning pages at a recital."
  painter         | "Out, frowning in a gallery."
  gardener        | "Out, rescuing a fern from the curb."
  astronomer      | "Out, looking for a darker sky."
  aquarist        | "Out, buying just one more fish."
  reader          | "Out, paying the library's fines."
  baker           | "Out, delivering a wedding cake."
  dancer          | "Out, at a tango class."
  novelist        | "Out, eavesdropping in a café."
  tailor          | "Out, hunting for the right button."
  drummer         | "Out, to the relief of the whole floor."
  cyclist         | "Out, in search of an inner tube."
  inventor        | "Out, replacing the fire extinguisher."
  cinephile       | "Out, at a double feature."
  grandmaster     | "Out, playing for coins in the park."
  birdkeeper      | "Out, apologizing for what the parrot said."
}

// What's going on at each hour, if the lights are on.
table scenes(pursuit: Pursuit) -> [Str; 4] {
  :pianist     => ["Scales. Always scales.", "The same four bars of Chopin, again.", "Those four bars, perfectly at last.", "A nocturne, with the soft pedal down."]
  :painter     => ["Racing the last of the sunset.", "Painting over the sunset.", "Painting your building, as it happens.", "Has just sipped the brush water."]
  :gardener    => ["Watering all forty-one plants.", "Having a firm word with the fig.", "Repotting, on the good rug.", "Waiting up for a flower that blooms once."]
  :astronomer  => ["Polishing lenses and willing it dark.", "Cursing the mist.", "Has found Saturn, and tells everyone.", "Counting the moons of Jupiter."]
  :aquarist    => ["Feeding the fish, each by name.", "Recounting. There were nine.", "Watching the tank instead of the news.", "Has found the ninth fish."]
  :reader      => ["Starting a very long book.", "Suspects the vicar.", "Just one more chapter.", "It was not the vicar."]
  :baker       => ["Feeding a sourdough named Gerald.", "Making the stairwell smell of cinnamon.", "Eating the ones that came out wrong.", "Folding tomorrow's croissants."]
  :dancer      => ["Rolling back the carpet.", "Dancing as if no one could see in.", "Turning it down, very slightly.", "One last song, in socks."]
  :novelist    => ["Sharpening every pencil in the house.", "Has written a sentence.", "Moving a comma.", "Typing furiously. Do not knock."]
  :tailor      => ["Pinning a hem that's due on Friday.", "Unpicking a sleeve.", "Looking for the good scissors.", "Sewing on the last of 300 sequins."]
  :drummer     => ["Warming up, as the neighbors know.", "Cannot hear the doorbell.", "Has switched to brushes, by request.", "Drumming on a cushion."]
  :cyclist     => ["Has carried the bike upstairs again.", "Mending a puncture with two spoons.", "All done, with one bolt left over.", "Planning a ride to the sea."]
  :inventor    => ["Teaching a robot to make toast.", "Opening a window to let the smoke out.", "The robot has learned to wave.", "So close to a breakthrough."]
  :cinephile   => ["Choosing a film.", "Mouthing every line of an old western.", "Not crying. It's the popcorn.", "Reading the credits to the very end."]
  :grandmaster => ["Opening a move that came by post.", "Thinking about the bishop.", "Has touched a pawn, and regrets it.", "Sees it now: mate in five."]
  :birdkeeper  => ["Teaching the parrot some manners.", "Answering the phone. It was the parrot.", "Losing an argument about bedtime.", "Singing the parrot a lullaby."]
}

const given_names = [
  "Mina", "Theo", "Ines", "Kofi", "Yuki", "Omar", "Greta", "Ravi", "Lucia", "Anton", "Noor",
  "Felix", "Amara", "Jonas", "Mei", "Pablo", "Edith", "Sami", "Zofia", "Idris", "Hana", "Otto",
  "Leila", "Marco", "Tove", "Emeka", "Rosa", "Jun",
]

const surnames = [
  "Okafor", "Lindqvist", "Haddad", "Moreau", "Tanaka", "Novak", "Castillo", "Brennan", "Rao",
  "Petrov", "Mensah", "Ferreira", "Kowalski", "Nguyen", "Adler", "Demir", "Park", "Bellini",
  "Whitlock", "Farah",
]

// `evening` says whether the lights are on at each hour.
pub data Household {
  key number: Int,
  name: Text,
  pursuit: Pursuit,
  windows: List<Int>,
  evening: List<Bool>,
}

pub fn move_in(address: Address, answer: Answer) -> List<Household> {
  var rng = random.new(address.seed())
  count = answer.apartments.size
  pursuits = rng.sample(Pursuit.all, count)
  families = rng.sample(surnames, count)
  people = rng.sample(given_names, 2 * count)
  var households = List<Household>()
  for at, windows in answer.apartments {
    name = match windows.size {
      0..=3 => "{people[at]} {families[at]}"
      4 => "{people[at]} and {people[count + at]} {families[at]}"
      else => "The {families[at]} family"
    }

    evening = answer.lights.map(lights => lights[windows[0]] == :lit)
    households.push(Household { number: at + 1, name, pursuit: pursuits[at], windows, evening })
  }

  households
}

pub type Presence = awake | out | asleep

// A dark apartment means bed only if it's late, and the lights don't come on again.
pub fn Household.presence(self, hour: Int) -> Presence {
  if @evening[hour] { return :awake }
  if hour >= Int(Hour.ten) and not @evening[hour..].has(true) { :asleep } else { :out }
}

const ways_to_sleep = [
  "Fast asleep.",
  "Having an early night.",
  "Snoring gently.",
  "In bed, and dreaming.",
  "Asleep, with the alarm set for five.",
]

pub fn Household.story(self, hour: Int) -> Str {
  match @presence(hour) {
    :awake => scenes(@pursuit)[hour]
    :out => @pursuit.outing
    :asleep => ways_to_sleep[@number % ways_to_sleep.size]
  }
}
