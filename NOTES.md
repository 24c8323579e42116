# Notes

## Open questions about the spec
1. **Does a contract claim work that was done in a consultant's own time?** We assume that it does. If
   the work's dates touch a contract period, even by a day, it needs that client's permission.
2. **Is it only added lines that need an answer?** The whole patch gets published, so we also ask about
   a listed term in a removed line, a context line, a file name or the commit message.
3. **Does counsel have to approve an engineer's answers?** We assume not. Counsel sees each answer and
   who gave it, and can withdraw it. Dates and answers are otherwise taken on trust.

## Rules that must always hold
1. A patch is never cleared while it depends on an uncleared one, and it's listed after all that it
   depends on.
2. No patch is cleared until every added line with a listed confidential term has been answered as
   harmless, however late the term was listed.
3. Work that someone else may own is never cleared without their permission, and nor is work whose
   origin nobody has given.
4. When I revise a patch, I'm asked again about text that changed, and not about text that only moved.
5. The advice is true: the permission or rewrite that's listed first unblocks the most, and doing it
   clears the patches that it names.
6. Only counsel changes contracts, permissions and terms, and nobody outside a matter sees or changes
   any of it.

## Other rules
- Dismissing someone ends all of the matter's open invitations. To change a role, dismiss and invite again.
- A matter always keeps one counsel.
