# Port Manifest Tally Reconciler

An HTTP service that reconciles a voyage's cargo manifests against the terminal's tally sheets.
