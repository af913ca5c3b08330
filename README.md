# Crack gauge reading ingest

An HTTP service that takes batches of readings from the loggers on bridges' crack gauges, and gives
engineers each gauge's series as a spreadsheet.
