# Notes

## Open questions about the spec
- **What is an interval with no sample?** Here it's excluded, with the reason `no_sample`. It ends any run, and the circuit stays as it was across it. So a carrier that holds back lossy samples gets a better percentage, which is why a report counts these apart from maintenance.
- **Does loss during maintenance count toward a run?** Here it does: a window excludes its own intervals and changes no others. Otherwise a few short windows could cut a long outage into runs too short to count. The price is that an outage that starts in a window goes on after it, until there's a clean run.
- **May a window be declared after the fact?** Here it may, and customers see when each was declared.
- **Whose months?** They're calendar months in UTC.
- **Who is a tenant?** One account. It shares each circuit with the accounts of that customer's engineers.
- **What's a report page?** The spec asks for an HTTP service, so this one has no HTML. It serves a page's data, and an event stream that tells the page when to read it again.

## Rules that must always hold
1. My circuit is unavailable from the first interval of a long enough lossy run until the first interval of an equally long clean run, even if a month ends in between.
2. Every interval of my month has exactly one label, and the percentage is the available ones over those that aren't excluded. It's never rounded up.
3. A late batch changes no label earlier than the start of the run that it completes, and never replaces a sample that's already there.
4. Maintenance takes out only the intervals that its window touches.
5. A batch that was acknowledged reaches my report, even after a crash, and a report that says it's current has everything that was acknowledged.
6. Another tenant's backlog doesn't hold up my report.
7. Only a circuit's tenant, and the people that it's shared with, can see it. Only that tenant and its collectors can change it.
