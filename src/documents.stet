// Uploading, withdrawing and reading a voyage's manifests, amendments, corrections and tallies.
import error
import json { Json }
import streams
import server/attachments
import server/http { Later, Request, Response, SignedIn, TextBody }
import server/saved_state { Tx }
import server/verbs { Verbs }
import ./access { Party }
import ./bills { Refusal }
import ./footprint
import ./formats { Contents, Kind }
import ./line_limit
import ./room
import ./state { database, Document, FileName, State }

const max_file_bytes = 16 << 20
const max_amendment_bytes = 4 << 20  // JSON takes far more memory to read than its own size.
const max_documents_per_kind = 2_000

pub fn add_routes(edit router: http.Router<Text>) {
  router.with(access.sessions_and_keys, group => {
    group.read("GET /voyages/:id/documents", list_documents)
    group.stream("GET /voyages/:id/documents/:kind/:name", download)
    group.write("DELETE /voyages/:id/documents/:kind/:name", withdraw)
    group.with(http.Options { max_body: max_file_bytes }, sheets => {
      sheets.write("PUT /voyages/:id/documents/manifest/:name", upload_manifest)
      sheets.write("PUT /voyages/:id/documents/tally/:name", upload_tally)
      sheets.write("PUT /voyages/:id/documents/correction/:name", upload_correction)
    })

    group.with(http.Options { max_body: max_amendment_bytes }, amendments => {
      amendments.write("PUT /voyages/:id/documents/amendment/:name", upload_amendment)
    })
  })
}

pub data DocumentView is Json {
  kind: Kind,
  name: Text,
  size: Int,
  sha256: Text,
  uploaded_at: Moment,
  withdrawn_at: Moment?,
}

fn view_of(name: Str, document: Document) -> DocumentView {
  DocumentView {
    kind: document.kind,
    name,
    size: document.file.blob.size,
    sha256: document.file.sha256,
    uploaded_at: document.uploaded_at,
    withdrawn_at: document.withdrawn_at,
  }
}

fn upload_manifest(
  caller: SignedIn<Text>,
  request: Request,
  id: Str,
  name: FileName,
  body: Later<TextBody>,
) -> Response {
  upload(caller, request, id, :manifest, name, body)
}

fn upload_amendment(
  caller: SignedIn<Text>,
  request: Request,
  id: Str,
  name: FileName,
  body: Later<TextBody>,
) -> Response {
  upload(caller, request, id, :amendment, name, body)
}

fn upload_tally(
  caller: SignedIn<Text>,
  request: Request,
  id: Str,
  name: FileName,
  body: Later<TextBody>,
) -> Response {
  upload(caller, request, id, :tally, name, body)
}

fn upload_correction(
  caller: SignedIn<Text>,
  request: Request,
  id: Str,
  name: FileName,
  body: Later<TextBody>,
) -> Response {
  upload(caller, request, id, :correction, name, body)
}

// The client chooses the name, so it can safely send a file again when it got no reply.
// This and `save` make their refusals from top to bottom, in the order that NOTES.md gives.
fn upload(
  caller: SignedIn<Text>,
  request: Request,
  id: Str,
  kind: Kind,
  name: FileName,
  body: Later<TextBody>,
) -> Response {
  party = access.party_now(caller)
  whole_file = read_whole_file(request, body)
  access.check_may_write(database.state(), party, id, kind)
  text = whole_file
    else fail error.bad_request("Send the whole file, without Content-Range.", code: "partial_file")
  contents = request.compute(() => formats.parse(kind, name, text))

  var sent: Size = 0
  saving = attachments.create(
    caller,
    party.quota_owner(),
    database.upload_folder(),
    max_file_bytes,
    () => streams.next_from(text.bytes, edit sent),
    database,
    (state, tx, file) => {
      // The voyage or the caller's account may have gone while the file was written.
      access.check_may_write(state, access.party_of(state, tx.members, caller), id, kind)
      save(edit state, edit tx, id, name, file, contents)
    },
  )

  match saving {
    :added(document) => http.json_of(201, view_of(name, document))
    :already_stored(document) => http.json_of(200, view_of(name, document))
    :over_line_limit => fail line_limit.refusal()
  }
}

// Returns none for a piece of a file. That's left unread, since it may end inside a character.
fn read_whole_file(request: Request, body: Later<TextBody>) -> Str? {
  // Reading the header fails if it was sent twice.
  is_piece = (request.header_bytes("content-range") is not none) catch _ { true }
  if is_piece { none } else { body.read().text }
}

type Saving = added(Document) | already_stored(Document) | over_line_limit

fn save(
  edit state: State,
  edit tx: Tx,
  id: Str,
  name: Str,
  file: attachments.File,
  contents: Contents,
) -> Saving {
  kind = contents.kind()
  if state.documents.get((id, kind.name, name)) is some(earlier) {
    check_same_file(earlier, file)
    return :already_stored(earlier)
  }

  if kind is :tally { check_not_a_copy(state, id, file) }

  state.measure_voyages()
  bytes_before = state.footprint()
  document = add_document(edit state, edit tx, id, name, file, contents)
  check_voyage_size(state, id, kind)
  if kind is not :tally { check_bills(state, id) }
  state.note_change(edit tx, id)

  // A tally takes less if its containers are manifested, which a refusal mustn't reveal.
  room.check_memory(
    if kind is :tally { bytes_before + footprint.alone(contents) } else { state.footprint() }
  )

  // The store tests its quota of files after this returns, and that refusal has to come first. A
  // failure here would skip the test, but a dry run makes it and saves nothing.
  if kind is not :tally and line_limit.is_exceeded(state, id) {
    tx.dry_run()
    return :over_line_limit
  }

  :added(document)
}

fn check_same_file(earlier: Document, file: attachments.File) {
  if earlier.file.sha256 != file.sha256 or earlier.withdrawn_at is not none {
    fail error.conflict("Another file has that name.", code: "name_taken")
  }
}

fn add_document(
  edit state: State,
  edit tx: Tx,
  id: Str,
  name: Str,
  file: attachments.File,
  contents: Contents,
) -> Document {
  document = Document {
    kind: contents.kind(),
    arrival: tx.new_id(),
    file,
    entries: contents.entries(),
    uploaded_at: tx.now,
  }

  // A proof can't know that an id is never given twice, so it relies on this test.
  if state.has_arrival(id, document.arrival) { panic("each upload gets a new id") }
  state.documents.insert((id, document.kind.name, name), document)
  state.contents.insert((id, document.arrival), contents)
  document
}

// Each kind has its own quota, so that the line and the terminal can't use up each other's.
fn check_voyage_size(state: State, id: Str, kind: Kind) {
  of_kind = state.documents.all().under((id, kind.name)).values()
  entries = of_kind.filter(each => each.withdrawn_at is none).sum(each => each.entries)
  if of_kind.size > max_documents_per_kind or entries > formats.max_entries {
    fail error.conflict("The voyage has no room for this {kind}.", code: "voyage_full")
  }
}

// A copy would make all of its containers over. Copied paperwork either doesn't fit the bills, or
// shows in the record.
fn check_not_a_copy(state: State, id: Str, file: attachments.File) {
  copies = state.documents.all_with_key(it => it.tally_bytes, (id, file.sha256)).keys()
  (_, _, name) = copies.first() else return
  fail error.with_sentence(
    error.conflict(code: "duplicate_file"),
    `The voyage already has this tally, as {name}.`,
    [("name", name)],
  )
}

// The file stays on record, but no longer counts.
fn withdraw(
  caller: SignedIn<Text>,
  request: Request,
  id: Str,
  kind: Kind,
  name: FileName,
) -> Response {
  database.write(request, caller, (state, tx) => {
    access.check_may_write(state, access.party_of(state, tx.members, caller), id, kind)
    var document = error.found(state.documents.get((id, kind.name, name)))
    if document.withdrawn_at is none {
      document.withdrawn_at = tx.now
      state.contents.remove((id, document.arrival))
      state.documents.put((id, kind.name, name), document)
      if kind is not :tally { check_bills(state, id) }
      state.note_change(edit tx, id)
    }

    http.empty(204)
  })
}

// Refuses a change that would leave the voyage with paperwork that can't be followed.
fn check_bills(state: State, id: Str) {
  _ = state.final_bills(id) catch refusal { fail refused(refusal) }
}

fn refused(refusal: Refusal) -> error.Error {
  (code, sentence, subject): (Literal, Literal, Text) = match refusal {
    :bill_exists(bill) => ("bill_exists", `The voyage already has a bill {it}.`, bill)
    :container_repeated(container) =>
      ("container_repeated", `Container {it} is listed twice.`, container)
    :unknown_bill(bill) => ("unknown_bill", `The voyage has no bill {it}.`, bill)
    :bill_replaced(bill) => ("bill_replaced", `Bill {it} has already been split or merged.`, bill)
    :amendment_loops(bill) => ("amendment_loops", `The amendments loop back to bill {it}.`, bill)
    :container_left_out(container) =>
      ("container_left_out", `The split leaves out container {it}.`, container)
    :container_not_on_bill(container) =>
      ("container_not_on_bill", `Container {it} isn't on the bill that's split.`, container)
    :unknown_container(container) =>
      ("unknown_container", `Container {it} isn't manifested.`, container)
  }

  error.with_sentence(error.conflict(code: "{code}"), sentence, [("it", subject)])
}

data Documents is Json { items: List<DocumentView> }

fn list_documents(caller: SignedIn<Text>, request: Request, id: Str) -> Response {
  party = access.party_now(caller)
  database.read(request, state => list_reply(state, party, id))
}

pub fn list_reply(state: State, party: Party, id: Str) -> Response {
  _ = access.voyage(state, party, id)
  http.json_of(200, Documents { items: views(state, id).filter(view => party.may_read(view.kind)) })
}

// The voyage's withdrawn documents, as its list has them.
pub fn withdrawn(state: State, id: Str) -> List<DocumentView> {
  claim every view: DocumentView {
    result.has(view) == (view.withdrawn_at is not none and is_view_of(view, state, id))
  }

  views(state, id).filter(view => view.withdrawn_at is not none)
}

// All of the voyage's documents, in the order that they arrived.
fn views(state: State, id: Str) -> List<DocumentView> {
  claim every view: DocumentView { result.has(view) == is_view_of(view, state, id) }

  state.documents.all()
    .under(id)
    .to_list()
    .sorted_by(((_, document)) => document.arrival)
    .map((((_, _, name), document)) => view_of(name, document))
}

// Whether the view says just what's stored of one of the voyage's documents.
spec fn is_view_of(view: DocumentView, state: State, id: Text) -> Bool {
  any key: (Text, Text, Text) {
    key.0 == id
      and key.2 == view.name
      and state.documents.row(key) is some(document)
      and view.kind == document.kind
      and view.size == document.file.blob.size
      and view.sha256 == document.file.sha256
      and view.uploaded_at == document.uploaded_at
      and view.withdrawn_at == document.withdrawn_at
  }
}

fn download(
  caller: SignedIn<Text>,
  edit out: http.Stream,
  request: Request,
  id: Str,
  kind: Kind,
  name: FileName,
) {
  party = access.party_now(caller)
  file = database.read(request, state => file_to_send(state, party, id, kind, name))
  media_type = if kind is :amendment { "application/json" } else { "text/csv; charset=utf-8" }
  attachments.send(request, database.upload_folder(), file, media_type, name, edit out)
}

pub fn file_to_send(
  state: State,
  party: Party,
  id: Str,
  kind: Kind,
  name: Str,
) -> attachments.File {
  access.check_may_read(state, party, id, kind)
  error.found(state.documents.get((id, kind.name, name))).file
}
