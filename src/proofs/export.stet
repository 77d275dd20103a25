// Why a reader finds the cells that were written.
part of export

spec fn has_written(writer: csv.Writer, table: [List<Text>]) -> Bool {
  not writer.escapes_formulas()
    and writer.separator_byte() == ','
    and csv.is_written_table(writer.pending_text(), table, ',', false)
}

proof fn table_reads_back(
  text: [u8],
  table: [List<Text>],
  plan: Plan,
  times: Timetable,
  holdings: [Holdings],
) {
  require csv.is_written_table(text, table, ',', false)
  require table.size == plan.moves.size + 2,
    holdings.size == plan.moves.size + 1,
    is_header(table[0], plan)
  require every made, held in holdings { is_row(table[made + 1], plan, times, held, made) }
  claim is_sequence(text, plan, times, holdings)

  csv.written_table_reads_back(text, table, ',', false)
}

proof fn times_read_back(text: [u8], plan: Plan, times: Timetable, holdings: [Holdings]) {
  require is_sequence(text, plan, times, holdings), times.rows.size == plan.moves.size
  claim picks_in(text) == times.picks() and cycle_in(text) == times.cycle
}
