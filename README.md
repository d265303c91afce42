# Customer Stories Kept Anonymous

An HTTP service that publishes business case studies under descriptions that are broad enough to protect the customer, even when several pieces are read together.
