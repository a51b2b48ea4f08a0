# Sharded test result collector

A TCP server that gathers test results from parallel workers, decides when a build is complete, and tells flaky tests from real breakages.
