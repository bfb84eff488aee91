// A loop over an empty collection is skipped, so one that may have been filled out of sight gets an
// unknown item.
part of tracer

fn Tracer.is_empty(self, id: Id) -> Bool {
  @kind(id) is :collection(_) | :iterator | :instance and @members(id).things.is_empty()
}

// Notes that the code at a site may have added to a collection.
fn Tracer.may_fill(edit self, at: Site, id: Id) {
  if not @is_empty(id) { return }
  item = @unknown(@trace.places[at].text)
  if @entries(id).things.is_empty() { @add_items(id, item) }
  if @kind(id) is :collection(:mapping) { @write(id, :any_key, item, is_certain: false) }
}

// The empty ones among a value's collections, and among those that they hold.
fn Tracer.empty_parts(self, value: Value) -> List<Id> {
  outer = value.objects().filter(id => @kind(id) is :collection(_) | :iterator | :instance)
  (outer + outer.flat_map(id => @collections_in(@entries(id)))).filter(id => @is_empty(id))
}

// A view or an iterator has the items that its data had when it was made. This notes one with none.
fn Tracer.note_empty_views(edit self, at: Site, made: Value, owner: Value, arguments: Arguments) {
  views = @empty_parts(made).map(id => id.site).filter(site => @parents[site] == at)
  if views.is_empty() { return }
  for source in @empty_parts(either_of([owner] + arguments.unnamed())) {
    @empty_views.get_or_insert(source.site, Set()).extend(views)
  }
}

// Called when an object has been written to.
fn Tracer.fill_views(edit self, source: Id) {
  views = copy @empty_views.get(source.site) else return
  if @is_empty(source) { return }
  for view in views.keys().flat_map(site => @live_ids(site)).filter(id => @is_empty(id)) {
    @may_fill(@maker(view), view)
    @fill(Value.object(view))
  }
}
