// Keeps each link's critical factor once it has been worked out.
import server/cached
import server/http { Request }
import ./critical_k { Critical }
import ./rows { Row }

// An answer never goes out of date, so this only frees the entries that edits leave behind.
const lifetime = 720h

// A link's id and revision.
type Version = (Int, Int)

// An answer is kept under the link's id and revision, and `State.rules` never lets that pair stand
// for two profiles. So saving an edit drops the answer, with no second step for a crash to miss.
// A slow request that's still working on an old revision can't overwrite the new one's answer.
pub fn critical_of(request: Request, row: Row) -> Critical {
  // The answer is whatever the cache gives for this link at this revision.
  claim if succeeds {
    any cached.any_answer<Version, Critical>(_, _, version, _) returned kept {
      version == (row.id, row.link.revision) and kept == result
    }
  }

  // Nothing is kept under any other key.
  claim before cached.any_answer<Version, Critical>(_, _, version, _) {
    version == (row.id, row.link.revision)
  }

  cached.any_answer("critical_k", lifetime, (row.id, row.link.revision), () => {
    // What's kept is the answer for this revision's profile.
    claim if succeeds { result.is_right_for(row.link.profile) }

    request.compute(() => critical_k.of(row.link.profile))
  })
}
