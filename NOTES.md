# Notes

## Open questions about the spec

- **Should a desk be told the gain of a preamp that it doesn't own?** We assume that the gain lives
  in the stage box, where every desk sees it. So a recall sends it to the owner alone.
- **What if two desks report different gains for one preamp before the recall?** The spec has each
  desk sent the state that it reported, so each revert holds that desk's own reading. A bridge whose
  desk can show a stale gain should leave the preamps that it doesn't own out of its state.
- **What messages does a bridge speak?** The spec doesn't say, so README.md defines them.

## Rules that must always hold

1. After a recall, each shared preamp has the gain that its owning desk's section gives it. No other
   desk's value for it is ever recalled.
2. No desk is sent a recall until the state of all three has been captured.
3. Either every desk confirms the new state, or every desk is sent its revert.
4. A revert puts back exactly the values that were read before the recall.
5. The report never says that a desk is recalled or restored unless it confirmed that, and it names
   each desk that failed, and why.
