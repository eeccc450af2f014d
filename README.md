# Phones That Can't Go Back

An HTTP service that queues test jobs for a lab of phones, and judges when a system upgrade, which
can't be undone, is worth making.
