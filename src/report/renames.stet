// A report's `renames` and `theme_renames`: what's released, and is still there under another name.
import ../aliases
import ../catalog { Name }
import ../comparison { Candidate }
import ../drafts

pub data Rename { from: Name, to: Name }

pub fn of_tokens(candidate: Candidate) -> List<Rename> {
  claim are_of_tokens(result, candidate)

  names = candidate.draft.catalog.names()
  all = candidate.released.ids.map((from, token) => Rename { from, to: names[token] })
  all
    .filter(
      rename => rename.from != rename.to and candidate.draft.catalog.token(rename.to) is not none
    )
    .sorted_by(rename => rename.from[..])
}

pub fn of_themes(candidate: Candidate) -> List<Rename> {
  claim are_of_themes(result, candidate)

  all = candidate.draft.catalog.themes.keys()
    .filter_map(to => Rename { from: try candidate.draft.origin(to), to })
  all.filter(rename => rename.from != rename.to).sorted_by(rename => rename.from[..])
}

// ## What it means for the lists to be true and complete

pub spec fn are_of_tokens(lines: [Rename], candidate: Candidate) -> Bool {
  every line: Rename {
    lines.has(line)
      == (line.from != line.to
        and candidate.released.ids.get(line.from) is some(token)
        and candidate.draft.catalog.kinds.has(token)
        and candidate.draft.catalog.names().get(token) == line.to)
  }
}

pub spec fn are_of_themes(lines: [Rename], candidate: Candidate) -> Bool {
  every line: Rename {
    lines.has(line) == (line.from != line.to and candidate.draft.origin(line.to) == line.from)
  }
}

// If a name is there before and after, and `theme_renames` doesn't mention it, then it's the
// released theme of that name, to a report and to the components.
pub proof fn compared_by_name(candidate: Candidate, renames: [Rename], theme: Name) {
  spec (released, draft) = (candidate.released, candidate.draft)

  require drafts.swaps_no_theme_unseen(released, draft), are_of_themes(renames, candidate)
  require released.themes.has(theme), draft.catalog.themes.has(theme)
  require every line in renames { line.from != theme and line.to != theme }

  claim draft.origin(theme) == theme
  claim identical(candidate.compare(theme).present.before.values, aliases.resolve(released, theme))
  claim identical(candidate.compare(theme).baseline.values, aliases.resolve(released, theme))

  prove every to: Name { not renames.has(Rename { from: theme, to }) }
  prove every from: Name { not renames.has(Rename { from, to: theme }) }
}
