// Keeps each link's critical factor once it has been worked out.
import server/cached
import server/http { Request }
import ./clearance { Critical }
import ./state { Link }

// An answer never goes out of date, so this only frees the entries that edits leave behind.
const lifetime = 720h

// `link` has to be the row that was saved under `id`.
//
// An answer is kept under the link's id and revision, and `State.rules` never lets that pair stand
// for two profiles. So saving an edit drops the answer, with no second step for a crash to miss.
// A slow request that's still working on an old revision can't overwrite the new one's answer.
pub fn critical_of(request: Request, id: Int, link: Link) -> Critical {
  cached.any_answer("critical_k", lifetime, (id, link.revision), () => {
    request.compute(() => clearance.critical(link.profile))
  })
}
