import ./notebook
import ./scheme { Scheme }

// `rows` are a notebook's, without its header.
pub fn scheme_of(rows: Str, name: Str) -> Scheme {
  book = notebook.parse("lot,season,seed parent,pollen parent,note\n{rows}")
  scheme.condense(book.history_of(name) else panic("a test names one of its lots"))
}
