// What's known about one model of router. No image or upgrade is shared between two models, so each
// model is planned by itself.

// Versions are only names. The upgrade table says what follows what, and their order doesn't.
pub type Version = Text

// The versions that each version may be upgraded to in one step.
pub type Upgrades = Map<Version, List<Version>>
