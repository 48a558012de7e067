// Remembers the commands that were sent with ONCE, so that an editor whose reply was lost can send
// an increase again without its counting twice.
import server/store
import ./rejection { Rejection }
import ./state { Revision }
import ./words { Name }

// Each engineer has their own, so a busy colleague can't push them out.
const receipts_per_engineer = 1_000

// `digest` is a hash of the command, which tells a repeat from a key that was used again by
// mistake.
pub data Ticket { key: Name, digest: [u8; 32] }

data Receipt { digest: [u8; 32], revision: Revision }
data ReceiptIndexes { age: store.Index<(Name, Revision)> }

ReceiptIndexes is store.Indexes<(Name, Name), Receipt> {
  fn add_keys(edit self, id: (Name, Name), receipt: Receipt) { @age.add((id.0, receipt.revision)) }
}

// The rows are by engineer and key.
pub type Receipts {
  rows: store.Table<(Name, Name), Receipt, store.InMemory, ReceiptIndexes> = store.Table(),
}

pub Receipts is store.Tables

pub fn Receipts.new() -> Receipts { Receipts {} }

// Returns the revision that the command made, if it has been carried out already.
pub fn Receipts.find(self, engineer: Name, ticket: Ticket) -> Revision? {
  receipt = try @rows.get((engineer, ticket.key))
  if receipt.digest != ticket.digest {
    fail Rejection(:exists, "that key was used for another command")
  }

  receipt.revision
}

pub fn Receipts.add(edit self, engineer: Name, ticket: Ticket, revision: Revision) {
  @rows.insert((engineer, ticket.key), Receipt { digest: ticket.digest, revision })
  if @rows.count_under(engineer) > receipts_per_engineer {
    for oldest in @rows.all_by(it => it.age).under(engineer).limit(1).keys() {
      @rows.remove(oldest)
    }
  }
}
