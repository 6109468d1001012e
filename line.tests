type Ticket = Int where 0 <= it < 20
type Step = push(u8) | resize_first(u8) | pop_first | pop_last | remove(Ticket)

test "a line agrees with a list, and keeps few empty places" (sizes: List<u8>, steps: List<Step>) {
  var line = Line<Text>.new(), model = List<Slot<Text>>()
  for ticket, step in sizes.map(size => Step.push(size)) + steps {
    match step {
      :push(size) => {
        line.push(Job { ticket, size }, "{ticket}")
        model.push(Slot { job: Job { ticket, size }, value: "{ticket}" })
      }
      :resize_first(size) => if not model.is_empty() {
        line.resize_first(size)
        model[0].job.size = size
      }
      :pop_first => {
        expect line.pop_first() == model.first()
        if not model.is_empty() { _ = model.remove(0) }
      }
      :pop_last => expect line.pop_last() == model.pop()
      :remove(wanted) => {
        expect line.remove(wanted) == model.first_where(slot => slot.job.ticket == wanted)
        model.retain(slot => slot.job.ticket != wanted)
      }
    }

    expect line.first_job() == model.first()?.job and line.last_job() == model.last()?.job
    expect line.first_value() == model.first()?.value
    expect line.count == model.size and line.total_size == model.sum(slot => slot.job.size)
    expect line.places.size <= 2 * line.count
  }
}
