# Excursion Budget Monitor

An HTTP service on Postgres that totals the time a shipment of chilled medicine spends outside its safe temperatures, across all of its custodians. SPEC.md is the brief, and NOTES.md has the rules.
