// Which tokens a component uses. They're kept by id, so a component follows a rename.
import json { Json }
import ./catalog { TokenId }

pub data Pair { text: TokenId, background: TokenId }

// `colors` is for those that aren't in a pair, such as a border's.
pub data Usage { pairs: Set<Pair>, colors: Set<TokenId>, sizes: Set<TokenId> }
pub Usage is Json { is_saved = true }
