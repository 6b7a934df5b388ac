# Notes

## Open questions about the spec
- **Which API does a name provider have?** The spec names none. Every provider is taken to have
  Cloudflare's v4 API for DNS records.
- **Which records does the worker own?** Those A and AAAA records of the configured names whose
  comment is its mark. Listing a name isn't enough, so a slip in the config can't take over a record.
- **Where does an edit have to be visible?** In the provider's own listing, and also in DNS if the
  config names a resolver.
- **Does an agreement last?** Only until the witnesses are next asked. If they then disagree, edits
  that were still owed wait too.

## Rules that must always hold
1. An address is published only when more than half of the configured witnesses agree on it.
2. A private address is never published.
3. Another spelling of the same address never causes an update.
4. Records that the worker doesn't own are left exactly as they were.
5. A provider gets no edit that isn't needed.
6. A provider is never called faster than its limit, or sooner than it asked, and an edit that had
   to wait carries the newest address.
7. The status file never calls a name current until the newest address has been seen there.
