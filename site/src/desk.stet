// The alumni officer's desk, which holds all that the page remembers.
import storage
import ./college/larkfield { opening_ledger }

live saved = storage.slot("ledger", opening_ledger)

pub live ledger = @saved.value
