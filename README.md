# Two Reviewer Snapshot Desk

A TCP server where two people check each change to a configuration snapshot before it's published.
