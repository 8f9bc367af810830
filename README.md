# teststack

Starts the services that an integration test needs, runs the test, and takes them down again.
