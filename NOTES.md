# Notes

## Open questions
- **Which comes first: a flood page that can wait, or a routine page that's about to be overwritten?** The spec asks for both first, and values flood peaks most. The flood page wins, because a gauge in a flood may never call again. So a short call can lose a routine page to save a flood page that a later call could have fetched.
- **How soon is "about to be overwritten"?** The spec doesn't say. A page is endangered if, at the current rate, it may be gone within 48 hours of the call's end. The operator can change that time.
- **Is a page lost once its predicted time has passed?** Not until the gauge shows it, since the river may have fallen and the gauge slowed down. Till then it's retrievable, with a time that's in the past.
- **What if a gauge's memory is wiped or replaced?** Its reading numbers start again, so its calls are refused until the operator gives it a new name, which begins a new record. The old record stays as its last call left it, even the part that's retrievable.

## Rules that must always hold
1. A page from a later trip around the memory is never filed as the earlier page it replaced.
2. Every reading number is exactly one of saved, retrievable or lost.
3. Endangered flood pages are always requested before routine ones.
4. A gauge is asked only for pages that it holds and we lack, and for no more than its call has time for.
5. A saved reading is never changed or dropped, even by a crash.
6. Nobody but the gauge itself can add to its record, or have its readings marked as lost.
