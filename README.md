# Saved searches that suggest changes

An HTTP service that delivers scouts' land posts to buyers' saved searches, and proposes small changes to searches that are too quiet or too noisy.
