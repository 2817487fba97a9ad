// The job that's on the salesperson's desk.
import ./job { Job, Piece }

pub live job: Job? = Job {
  pieces: [
    Piece { name: "Island top", length: 2100, width: 950, vein: :along, is_mirrored: false },
    Piece { name: "Counter", length: 1800, width: 620, vein: :along, is_mirrored: false },
    Piece { name: "Backsplash", length: 1200, width: 600, vein: :along, is_mirrored: true },
  ],
  kerf: 4,
}
