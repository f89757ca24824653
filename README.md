# roundtrips

Examines a log of calls to a backend for per-item fetches, repeated reads and needless waiting, and checks them against a call budget.
