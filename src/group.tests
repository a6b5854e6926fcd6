// The people and the song that the scenes share.
import server/scenarios { TestClient }
import ../share/arrangement { Arrangement, Part }
import ../share/examples { notes }
import ./people { invited }

pub const soprano = 1
pub const alto = 2
pub const bass = 3

pub fn shenandoah() -> Arrangement {
  Arrangement {
    title: "Shenandoah",
    credit: "Traditional",
    written_key: :d_major,
    parts: [
      Part { id: soprano, name: "Soprano", range: notes("D4-G5") },
      Part { id: alto, name: "Alto", range: notes("A3-B4") },
      Part { id: bass, name: "Bass", range: notes("G2-B3") },
    ],
  }
}

pub fn new_arranger(name: Str = "ari") -> TestClient { invited(name, :arranger).0 }
