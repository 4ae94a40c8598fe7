# Tracing faulty braille dots

An HTTP service that totals proofreaders' braille findings dot by dot, and separates transcription
mistakes from failing pins and paper feed trouble.
