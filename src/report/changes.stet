// A report's `changes`: the resolved values that differ between the release and the draft.
import json { Json }
import ../catalog { Name, Names, TokenId }
import ../comparison { Candidate, Comparison, Difference }
import ../findings
import ../listing { Listing, Window }
import ../values { Value }

pub data Change { theme: Name, token: Name, before: Value?, after: Value? }
pub Change is Json { writes_null = true }

// How this list names and orders its tokens. One that ends up removed has its released name, and
// comes before a token that has taken that name.
pub data Labels { names: Names, removed: Set<TokenId> }

pub fn Labels.new(candidate: Candidate) -> Labels {
  spec released = candidate.released
  spec draft = candidate.draft
  claim every token: TokenId {
    result.names.get(token)
      == if not draft.catalog.kinds.has(token) and released.names().has(token) {
        released.names().get(token)
      } else {
        draft.catalog.names().get(token)
      }
  }

  var names = candidate.draft.catalog.names(), removed = Set<TokenId>()
  for token, name in candidate.released.names() {
    if candidate.draft.catalog.kinds.has(token) { continue }
    names[token] = name
    removed.add(token)
  }

  Labels { names, removed }
}

fn Labels.in_order(self, tokens: Set<TokenId>) -> List<(Name, TokenId)> {
  claim result.size == tokens.size
  claim every entry in result { tokens.has(entry.1) and @names.get(entry.1) == entry.0 }
  claim every token in tokens {
    any entry in result { entry.1 == token }
  }

  tokens
    .map(token => (copy @names[token], token))
    .sorted_by(entry => (entry.0[..], not @removed.has(entry.1)))
}

// A removed theme's lines come before those of a theme that has taken its name.
pub fn add(edit lines: Listing<Change>, window: Window, compared: Comparison, labels: Labels) {
  proved require lines.fills(window)
  claim lines.fills(window) and lines.extends(old lines)
  claim lines.total
    == old lines.total + compared.removed.changed.size + compared.present.changed.size
  claim every line in lines.items {
    (old lines.items).has(line) or line.is_true(compared, labels.names)
  }

  claim hides_none(lines, compared, labels.names)

  add_difference(edit lines, window, compared.theme, compared.removed, labels)
  add_difference(edit lines, window, compared.theme, compared.present, labels)
}

fn add_difference(
  edit lines: Listing<Change>,
  window: Window,
  theme: Name,
  difference: Difference,
  labels: Labels,
) {
  proved require lines.fills(window)
  claim lines.fills(window) and lines.extends(old lines)
  claim lines.total == old lines.total + difference.changed.size
  claim every line in lines.items {
    (old lines.items).has(line) or line.is_true_of(theme, difference, labels.names)
  }

  claim has_all_of(lines, theme, difference, labels.names)

  entries = labels.in_order(difference.changed)
  for at, (name, token) in entries {
    invariant if lines.is_whole() {
      every done in entries[..at] {
        any line in lines.items { line.describes(theme, done.1, difference, labels.names) }
      }
    }

    lines.add(window, () => Change {
      theme,
      token: name,
      before: findings.value_of(difference.before.values, token),
      after: findings.value_of(difference.after.values, token),
    })
  }
}

// ## What it means for the list to be true and complete

// True if it counts every change in those themes, each line is true, and only the window cuts it
// short.
pub spec fn are_right(
  lines: Listing<Change>,
  window: Window,
  candidate: Candidate,
  themes: [Name],
) -> Bool {
  lines.fills(window)
    and lines.total == themes.sum(theme => count(candidate, theme))
    and every line in lines.items {
      line.is_true(candidate.compare(line.theme), Labels(candidate).names)
    }
    and every theme in themes {
      hides_none(lines, candidate.compare(theme), Labels(candidate).names)
    }
}

pub spec fn count(candidate: Candidate, theme: Name) -> Int {
  opaque

  removed = candidate.in_release(candidate.if_removed(theme))
  before = candidate.in_release(candidate.draft.origin(theme))
  findings.changed(removed.values, Map()).size
    + findings.changed(before.values, candidate.in_draft(theme).values).size
}

pub spec fn Change.describes(
  self,
  theme: Name,
  token: TokenId,
  difference: Difference,
  names: Names,
) -> Bool {
  @theme == theme
    and names.get(token) == @token
    and @before == findings.value_of(difference.before.values, token)
    and @after == findings.value_of(difference.after.values, token)
}

pub spec fn Change.is_true_of(self, theme: Name, difference: Difference, names: Names) -> Bool {
  any token in difference.changed { @describes(theme, token, difference, names) }
}

pub spec fn Change.is_true(self, compared: Comparison, names: Names) -> Bool {
  opaque

  @is_true_of(compared.theme, compared.present, names)
    or @is_true_of(compared.theme, compared.removed, names)
}

pub spec fn has_all_of(
  lines: Listing<Change>,
  theme: Name,
  difference: Difference,
  names: Names,
) -> Bool {
  if lines.is_whole() {
    every token in difference.changed {
      any line in lines.items { line.describes(theme, token, difference, names) }
    }
  }
}

pub spec fn hides_none(lines: Listing<Change>, compared: Comparison, names: Names) -> Bool {
  has_all_of(lines, compared.theme, compared.present, names)
    and has_all_of(lines, compared.theme, compared.removed, names)
}
