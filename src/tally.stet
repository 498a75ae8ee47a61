// The work that comes before either table: laying out its areas, and adding up each release for the
// land that each of its rows covers.
import ./areas { Layout }
import ./figures { Release, Source }
import ./register { Register }
import ./report { Style, Year }
import ./totals { Total }

// The land that a row covers: one area, the areas that have a chosen district, or the country.
pub type Scope = area(Size) | chosen(List<Bool>) | country

// `counts` and `bases` have a list for each of the table's years, with a total for each scope.
pub data Tally {
  layout: Layout,
  scopes: List<Scope>,
  counts: List<List<Total>>,
  bases: List<List<Total>>,
}

// If several figures have no district, this fails for a count before any base.
pub fn Tally.new(register: Register, years: [Year], style: Style, has_total: Bool) -> Tally {
  claim if succeeds {
    result.layout == areas.lay_out(register, style.map_date, style.method)
  }

  claim if succeeds {
    result.scopes == scopes_of(register, result.layout, style, has_total)
  }

  claim if succeeds {
    result.counts.size == years.size
      and result.bases.size == years.size
      and every y, year in years {
        are_totals_of(result.counts[y], register, result.layout, result.scopes, year.counts)
          and are_totals_of(result.bases[y], register, result.layout, result.scopes, year.bases)
      }
  }

  // **Nothing is estimated unless it's asked for.**
  claim if succeeds and style.method is :group {
    every y in 0..years.size {
      totals.has_no_estimates(result.counts[y]) and totals.has_no_estimates(result.bases[y])
    }
  }

  layout = areas.lay_out(register, style.map_date, style.method)
  scopes = scopes_of(register, layout, style, has_total)
  counts = years.map(year => totals_of(register, layout, scopes, year.counts))
  bases = years.map(year => totals_of(register, layout, scopes, year.bases))
  Tally { layout, scopes, counts, bases }
}

pub spec fn has_areas_first(scopes: [Scope], layout: Layout) -> Bool {
  layout.areas.size <= scopes.size and every s, scope in scopes {
    if s < layout.areas.size { scope == :area(s) } else { scope is not :area(_) }
  }
}

// Returns a scope for each area, in order, and then those that `--total` adds.
pub fn scopes_of(register: Register, layout: Layout, style: Style, has_total: Bool) -> List<Scope> {
  claim has_areas_first(result, layout)
  claim every scope in result {
    match scope {
      :area(a) => a < layout.areas.size
      :chosen(is_chosen) => has_total
        and style.only is not none
        and is_chosen.size == layout.areas.size
        and every a, area in layout.areas { is_chosen[a] == style.keeps_area(register, area) }
      :country => has_total
    }
  }

  var scopes = List.filled_by(layout.areas.size, a => Scope.area(a))
  if has_total and style.only is not none {
    scopes.push(:chosen(layout.areas.map(area => style.keeps_area(register, area))))
  }

  if has_total { scopes.push(:country) }
  scopes
}

pub spec fn is_total_for(scope: Scope, total: Total, layout: Layout, sources: [Source]) -> Bool {
  match scope {
    :area(a) => totals.is_total_of(total, layout, sources, a)
    :chosen(is_chosen) => totals.is_chosen_total(total, layout, sources, is_chosen)
    :country => totals.is_country_total(total, sources)
  }
}

pub spec fn are_totals_of(
  found: [Total],
  register: Register,
  layout: Layout,
  scopes: [Scope],
  release: Release,
) -> Bool {
  figures.join(register, release) returns sources
    and found.size == scopes.size
    and every s, scope in scopes { is_total_for(scope, found[s], layout, sources) }
}

// A total of several areas goes back to the sources. Adding up the areas' own totals would allow
// for a shared withheld figure once in each of them.
fn totals_of(register: Register, layout: Layout, scopes: [Scope], release: Release) -> List<Total> {
  proved require has_areas_first(scopes, layout)
  claim if succeeds { are_totals_of(result, register, layout, scopes, release) }
  claim if succeeds and (every shares in layout.shares { shares.size == 1 }) {
    totals.has_no_estimates(result)
  }

  sources = figures.join(register, release)
  var found = totals.add_up(layout, sources)
  for at, scope in scopes {
    invariant found.size == max(at, layout.areas.size)
    invariant every s, total in found { is_total_for(scopes[s], total, layout, sources) }

    match scope {
      :area(_) => {}  // `add_up` has made its total.
      :chosen(is_chosen) => found.push(totals.chosen_together(layout, sources, is_chosen))
      :country => found.push(totals.whole_country(sources))
    }
  }

  found
}
