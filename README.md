# drill-robot

Plans a table tennis drill, and runs it on a simulated ball machine. So far it only reads the drill.
