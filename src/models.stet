// What's known about one model of router. No image or upgrade is shared between two models, so each
// model is planned by itself.
import unicode

// Versions are only names. The upgrade table says what follows what, and their order doesn't.
pub type Version = Text

// The versions that each version may be upgraded to in one step.
pub type Upgrades = Map<Version, List<Version>>

pub type ImageSize = Size where it > 0

// A firmware file in the mirror or in cold storage. `file` is its path below either one. `links`
// has the mirror's symbolic links that lead to it, and the image's own path if it's one of them.
pub data Image { file: Text, bytes: ImageSize, links: List<Text> = [] }

pub type Images = Map<Version, Image>

// A router in service. `installed` is none if the inventory doesn't say what it runs.
pub data Router { name: Text, installed: Version?, target: Version }

pub data Model { images: Images = Map(), upgrades: Upgrades = Map(), routers: List<Router> = [] }

// Every model that's named anywhere, by its name.
pub type Models = Map<Text, Model>

// The spelling by which models and versions are compared. Several people type or paste them, in
// folders and in spreadsheets, and a stray capital, space or invisible character mustn't part a
// router from its images.
pub fn canonical(name: Str) -> Text {
  visible = unicode.split_where(name, c => unicode.is_default_ignorable(c)).join("")
  unicode.name_key(unicode.words(visible).join(" "))
}
