// What the app team submits. Only the simulation knows a change's defect. The plan never sees it.
import random { Rng }
import ../rules/phones { Model }
import ./clock { Minute }

// The two changes that share a clash's number are each fine, and fail on every model together.
pub type Defect = sound | broken | broken_on(Model) | clash(Int)

pub data Submission { at: Minute, title: Text, author: Text, defect: Defect }

const authors: List<Text> = [
  "Amara", "Bo", "Chidi", "Dagny", "Emre", "Farah", "Gus", "Hana", "Ines", "Jun", "Kofi", "Lena",
]

const verbs: List<Text> = [
  "Speed up", "Restyle", "Translate", "Simplify", "Cache", "Fix a crash in", "Add dark mode to",
  "Animate", "Rewrite", "Add tests for", "Tidy", "Fix a leak in",
]

const features: List<Text> = [
  "the login screen", "search", "the photo picker", "checkout", "notifications", "the map",
  "settings", "offline sync", "the share sheet", "onboarding", "the home feed", "voice notes",
  "the calendar", "receipts", "the widget", "group chat",
]

pub fn invent(edit rng: Rng, at: Minute, defect: Defect) -> Submission {
  verb = verbs[rng.below(verbs.size)]
  feature = features[rng.below(features.size)]
  Submission { at, title: "{verb} {feature}", author: authors[rng.below(authors.size)], defect }
}
