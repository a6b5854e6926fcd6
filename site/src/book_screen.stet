// The first screen: every song, with its key or what it's waiting for.
import icons { Icon }
import extra/data_table { FilterOption, Query }
import ../../share/fit { Status }
import ../../src/account
import ../../src/book { Entry }
import ../../src/voices
import ./layout { Shell }
import ./wording { ChoiceBadge, StatusBadge }

view BookScreen(
  edit search: Text = "",
  edit filter: Text = "",
  edit sort: Text = "",
  edit page: Int = 1,
  edit page_size: Int = 50,
) at "/" in Shell {
  live entries = await Server.book.contents()
  live me = await Server.account.me()
  live my_range = await Server.voices.mine()
  live query = Query {
    search: @search,
    filter: @filter,
    sort: @sort,
    page: @page,
    page_size: @page_size,
  }

  <title>"Song book"</title>
  <header>
    <h1>"Song book"</h1>
    if @me.may_arrange {
      <a class="button primary" href="/songs/new"><Icon name={icons.plus}/> "Add a song"</a>
    }
  </header>
  if @me.is_singing and @my_range is none {
    <p class="alert warning">
      <span>
        "Your songs can't be ready until we know your range. " <a href="/voice">"Set your range"</a>
      </span>
    </p>
  }
  if @entries.is_empty() {
    <p class="empty">
      "There are no songs yet. Once an arranger adds one and the director casts it, its key will be here."
    </p>
  } else {
    <dl class="stats">
      for status in Status.all {
        <div>
          <dt class="status {wording.tone(status)}">{wording.status_name(status)}</dt>
          <dd>"{@entries.count(entry => entry.status == status)}"</dd>
        </div>
      }
    </dl>
    <SongTable
      entries={@entries}
      query={@query}
      on.query={(@search, @filter, @sort, @page, @page_size) = value.parts()}
    />
  }
}

view SongTable(entries: List<Entry>, query: Query, on.query: Query) {
  live statuses =
    Status.all.map(it => FilterOption { value: it.name, label: wording.status_name(it) })
  live columns = [
    data_table.column("title", "Song", cell_class: "wrap", also_shows: ["credit"]),
    data_table.column("status", "Status", options: @statuses, cell_class: "wrap"),
    data_table.column("key", "Key", has_data: false),
    data_table.column("my_part", "Your part", cell_class: "wrap"),
  ]
  live table = data_table.table(
    entries,
    entry => entry.id,
    @columns,
    query,
    default_sort: "title",
    on.query: on.query(value),
  )

  <div class="stack songs">
    <div class="row controls">
      <data_table.Search table={@table} label="Search songs"/>
      <data_table.Filter table={@table} field="status"/>
    </div>
    <data_table.Table table={@table} label="Songs">
      view cell(entry, field) { <EntryCell entry={entry} field={field}/> }
    </data_table.Table>
    if @table.page_count > 1 { <data_table.Footer table={@table}/> }
  </div>
}

view EntryCell(entry: Entry, field: Str) {
  <div class="entry">
    match field {
      "title" => {
        <a class="row-link" href="/songs/{entry.id}">{entry.title}</a>
        if not entry.credit.is_blank() { <small class="muted">{entry.credit}</small> }
      }
      "status" => {
        <StatusBadge status={entry.status}/>
        if not entry.holdups.is_empty() { <small class="muted">{entry.holdups.join(", ")}</small> }
      }
      "key" => <SungKey entry={entry}/>
      else => <span>{entry.my_part else "—"}</span>
    }
  </div>
}

view SungKey(entry: Entry) {
  if entry.shift is some(shift) {
    if entry.written_key is some(written) { <strong>{written.shifted(shift).label}</strong> }
    <small class="muted">{wording.so_far(wording.shift_name(shift), entry.status)}</small>
  } else {
    <span>"—"</span>
  }
  <ChoiceBadge chosen={entry.chosen_shift} sung={entry.shift}/>
}
