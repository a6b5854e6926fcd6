// Who sings which part of a song.
import ./arrangement { PartId }

// Each singer's part, by her id. So nobody can have two.
pub type Cast = Map<Text, PartId>
