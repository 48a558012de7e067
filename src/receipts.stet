// Remembers the commands that were sent with ONCE, so that an editor whose reply was lost can send
// an increase again without its counting twice.
import server/store
import ./rejection { Rejection }
import ./state { Revision }
import ./words { Name }

// Each engineer has their own, so a busy colleague can't push them out.
const receipts_per_engineer = 1_000

// `digest` is a hash of the command, which tells a repeat from a key that was used again by
// mistake.
pub data Ticket { key: Name, digest: [u8; 32] }

pub data Receipt { digest: [u8; 32], revision: Revision }
data ReceiptIndexes { age: store.Index<(Name, Revision)> }

ReceiptIndexes is store.Indexes<(Name, Name), Receipt> {
  fn add_keys(edit self, id: (Name, Name), receipt: Receipt) { @age.add((id.0, receipt.revision)) }
}

// The rows are by engineer and key.
pub type Receipts {
  rows: store.Table<(Name, Name), Receipt, store.InMemory, ReceiptIndexes> = store.Table(),
}

pub Receipts is store.Tables

pub fn Receipts.new() -> Receipts { Receipts {} }

// Returns the revision that the command made, if it has been carried out already.
pub fn Receipts.find(self, engineer: Name, ticket: Ticket) -> Revision? {
  spec kept = @receipt(engineer, ticket.key)
  claim fails == (kept is some(found) and found.digest != ticket.digest)
  claim if succeeds { result == kept?.revision }

  receipt = try @rows.get((engineer, ticket.key))
  if receipt.digest != ticket.digest {
    fail Rejection(:exists, "that key was used for another command")
  }

  receipt.revision
}

pub fn Receipts.add(edit self, engineer: Name, ticket: Ticket, revision: Revision) {
  claim @gains(old self, engineer, ticket, revision)

  if @rows.count_under(engineer) >= receipts_per_engineer and @oldest_key(engineer) is some(key) {
    @rows.remove((engineer, key))
  }

  @rows.insert((engineer, ticket.key), Receipt { digest: ticket.digest, revision })
}

fn Receipts.oldest_key(self, engineer: Name) -> Name? {
  claim if result is some(key) { @is_oldest(engineer, key) }

  @rows.all_by(it => it.age).under(engineer).limit(1).keys().first()?.1
}

// ## Terms for claims

pub spec fn Receipts.receipt(self, engineer: Name, key: Name) -> Receipt? {
  @rows.row((engineer, key))
}

// The new receipt is kept, and so is every other but the oldest of an engineer who has 1,000.
pub spec fn Receipts.gains(
  self,
  before: Receipts,
  engineer: Name,
  ticket: Ticket,
  revision: Revision,
) -> Bool {
  @receipt(engineer, ticket.key) == Receipt { digest: ticket.digest, revision }
    and every owner: Name {
      every key: Name {
        @receipt(owner, key) == before.receipt(owner, key)
          or (owner == engineer and key == ticket.key)
          or (owner == engineer
            and @receipt(owner, key) is none
            and before.is_next_to_go(owner, key))
      }
    }
}

pub spec fn Receipts.is_next_to_go(self, engineer: Name, key: Name) -> Bool {
  @rows.count_in(:under(engineer)) >= 1_000 and @is_oldest(engineer, key)
}

pub spec fn Receipts.is_oldest(self, engineer: Name, key: Name) -> Bool {
  @receipt(engineer, key) is some(oldest) and every other: Name {
    if @receipt(engineer, other) is some(receipt) { oldest.revision <= receipt.revision }
  }
}

pub spec fn Receipts.are_up_to(self, revision: Revision) -> Bool {
  every engineer: Name {
    every key: Name {
      if @receipt(engineer, key) is some(receipt) { receipt.revision <= revision }
    }
  }
}

pub spec fn Receipts.has_only_since(self, engineer: Name, since: Revision, keys: [Name]) -> Bool {
  every key: Name {
    if @receipt(engineer, key) is some(receipt) and receipt.revision >= since { keys.has(key) }
  }
}

// If a key were the oldest of 1,000, all of those would have been used since. This is a lemma, but
// it's ordinary code because it lists the keys, and a `proof fn` can't assume that that returns.
pub fn recent_key_stays(
  receipts: Receipts,
  engineer: Name,
  key: Name,
  keys_since: ProofOnly<List<Name>>,
) {
  proved require receipts.receipt(engineer, key) is some(receipt)
    and receipts.has_only_since(engineer, receipt.revision, keys_since)
  proved require keys_since.size < 1_000
  claim not receipts.is_next_to_go(engineer, key)

  ids = receipts.rows.keys_in(:under(engineer))
  prove if receipts.is_oldest(engineer, key) { ids.size < 1_000 } by {
    pigeonhole(ids, id => id.1, keys_since)
  }
}
