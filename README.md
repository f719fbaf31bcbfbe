# Budget Spend Ledger Explorer

An HTTP service on Postgres, where teams record their spending against objectives, and explore it.
