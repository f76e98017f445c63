# Sentences Through the Noise

An HTTP service that compares noise reduction settings from listeners' sealed transcriptions.
