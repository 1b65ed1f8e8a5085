// A mirror of one model, at each stage of its trip to cold storage and back.
import server/scenarios { read_file, write_file }
import ./machine { ColdDisk, with_machine }

pub const just_gurb = "Gurb,wdr3600,15.05,23.05,"

// There are two ways from 15.05 to 23.05, and 19.07 is the smaller stepping stone.
pub fn with_wdr3600(routers: Str, cold_disk: ColdDisk = :same, scene: fn()) {
  with_machine(cold_disk, () => {
    write_file("routers.csv", "router,model,version,target,status\n{routers}\n")
    write_file(
      "upgrades.csv",
      """
        model,from,to
        wdr3600,15.05,18.06
        wdr3600,15.05,19.07
        wdr3600,18.06,23.05
        wdr3600,19.07,23.05
        """,
    )
    write_file("mirror/wdr3600/15.05.bin", "a".repeat(10))
    write_file("mirror/wdr3600/18.06.bin", "b".repeat(30))
    write_file("mirror/wdr3600/19.07.bin", "c".repeat(20))
    write_file("mirror/wdr3600/23.05.bin", "d".repeat(40))
    scene()
  })
}

// Pruning sends 18.06 away, until `bring_tona_back`.
pub fn with_tona_retired(cold_disk: ColdDisk = :same, scene: fn()) {
  with_wdr3600("{just_gurb}\nTona,wdr3600,18.06,23.05,retired", cold_disk, scene)
}

pub fn bring_tona_back() {
  routers = read_file("routers.csv") else panic("it was written")
  write_file("routers.csv", routers.replace("retired", "active"))
}

pub const tona_is_back = "Gurb,wdr3600,23.05,23.05,\nTona,wdr3600,15.05,23.05,active"

// Only 23.05 is left in the mirror, with the checksum file of 19.07.
pub fn with_pruned_wdr3600(routers: Str = tona_is_back, scene: fn()) {
  with_wdr3600(routers, () => {
    for version in ["15.05", "18.06", "19.07"] {
      file = "wdr3600/{version}.bin"
      write_file("cold/{file}", read_file("mirror/{file}") else panic("it was written"))
      scenarios.remove_file("mirror/{file}")
    }

    write_file(
      "mirror/wdr3600/19.07.bin.sha256",
      "2bc3a47fe2deed4e05a0beb6851cbc94b76abf71c60c8138c1d3d0cb07f01e3e  19.07.bin\n",
    )
    scene()
  })
}

// What a restore brings back to that mirror for Tona, and its report.
pub const tonas_images: List<Text> = ["wdr3600/15.05.bin", "wdr3600/19.07.bin"]

pub const tonas_preview = """
  wdr3600
    fetch  wdr3600/15.05.bin (10 B)
             installed on Tona
    fetch  wdr3600/19.07.bin (20 B)
             stepping stone for Tona
    keep   wdr3600/23.05.bin (40 B)
             installed on Gurb
             target of Tona
    route  15.05 > 19.07 > 23.05 for Tona

  Not images, so left alone
    wdr3600/19.07.bin.sha256

  Staying: 3 images, 70 B. Leaving: 0 images, 0 B.
  Coming back: 2 images, 30 B. Nothing leaves in this run.

  """
