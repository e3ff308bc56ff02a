// What a packed batch's bytes hold.
part of batches

spec data Tables { sections: Written, usages: Written, later: Written }

spec fn are_in(tables: Tables, numbers: [u8]) -> Bool {
  0 <= tables.sections.end <= tables.usages.end <= tables.later.end <= numbers.size
    and columns.is_table(numbers[..tables.sections.end], tables.sections.rows)
    and columns.is_table(numbers[tables.sections.end..tables.usages.end], tables.usages.rows)
    and columns.is_table(numbers[tables.usages.end..tables.later.end], tables.later.rows)
}

spec fn are_rows_of(tables: Tables, batch: Batch) -> Bool {
  are_section_rows(tables.sections.rows, batch.sections)
    and are_usage_rows(tables.usages.rows, batch.sections, batch.usages)
    and are_later_rows(tables.later.rows, batch.later)
}

spec fn are_section_rows(rows: [Row], sections: [Section]) -> Bool {
  rows.size == sections.size and every k, section in sections {
    rows[k][0] == section.draft - (if k == 0 { 0 } else { sections[k - 1].draft })
      and rows[k][1] == section.line
      and rows[k][2] == 2 * ((section.heading else -1) + 1) + Int(section.is_skipped)
      and rows[k][3] == section.usage_count
  }
}

spec fn are_usage_rows(rows: [Row], sections: [Section], usages: [Usage]) -> Bool {
  rows.size == usages.size == first_usage(sections, sections.size)
    and every k, section in sections {
      are_rows_in_section(rows, usages, first_usage(sections, k), section)
    }
}

spec fn are_rows_in_section(rows: [Row], usages: [Usage], first: Int, section: Section) -> Bool {
  0 <= first
    and first + section.usage_count <= min(rows.size, usages.size)
    and every k in first..first + section.usage_count {
      is_usage_row(
        rows[k],
        usages[k],
        if k == first { section.line } else { usages[k - 1].first.line },
      )
    }
}

spec fn is_usage_row(row: Row, usage: Usage, line_before: Int) -> Bool {
  row[0] == usage.tag()
    and row[1] == usage.first.line - line_before
    and row[2] == usage.first.column
    and row[3] == usage.count - 1
}

spec fn are_later_rows(rows: [Row], later: [LaterDefinition]) -> Bool {
  rows.size == later.size and every k, one in later {
    rows[k][0] == one.usage
      and rows[k][1] == one.wording
      and rows[k][2] == one.position.line
      and rows[k][3] == one.position.column
  }
}
