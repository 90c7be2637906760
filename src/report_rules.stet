// What it means for a report to be true and complete, for the claims in report.stet.
part of report

pub spec fn Report.fills(self, window: Window) -> Bool {
  @faults.fills(window) and @changes.fills(window) and @low_contrast.fills(window)
}

pub spec fn are_the_names(lines: [Name], tokens: Set<TokenId>, names: Names) -> Bool {
  every name: Name {
    lines.has(name) == any token in tokens { names.get(token) == name }
  }
}

pub spec fn are_the_renames(lines: [Rename], released: Catalog, names: Names) -> Bool {
  every line: Rename {
    lines.has(line)
      == (line.from != line.to
        and released.ids.get(line.from) is some(token)
        and names.get(token) == line.to)
  }
}

// ## Changed values

pub spec fn Change.describes(self, token: TokenId, compared: Comparison, names: Names) -> Bool {
  @theme == compared.theme
    and names.get(token) == @token
    and @before == findings.value_of(compared.before, token)
    and @after == findings.value_of(compared.after, token)
}

pub spec fn Change.is_true(self, compared: Comparison, names: Names) -> Bool {
  any token in compared.changed { @describes(token, compared, names) }
}

pub spec fn hides_no_change(lines: Listing<Change>, compared: Comparison, names: Names) -> Bool {
  if lines.is_whole() {
    every token in compared.changed {
      any line in lines.items { line.describes(token, compared, names) }
    }
  }
}
