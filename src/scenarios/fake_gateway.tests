// A gateway that stores and activates tables, unless it's been given a fault for their sensor.
import codec
import json
import multipart
import sha256
import server/scenarios { FakeResponse, PeerRequest, Peers }

pub data FakeTable { sensor: Text, file: Text }

pub type Fault =
  | refuses_upload
  | damages_file
  | refuses_activation
  | refuses_activation_with_200
  | loses_activation_reply

pub shared type FakeGateway {
  pub faults: Map<Text, Fault> = Map(),       // by sensor
  pub tables: Map<Text, FakeTable> = Map(),   // by id
  pub active_files: Map<Text, Text> = Map(),  // by sensor
  pub arrivals: List<Moment> = [],
}

pub FakeGateway is Peers {
  fn respond(edit self, request: PeerRequest) -> FakeResponse {
    @arrivals.push(request.at)
    match request.route {
      ["POST", "tables"] => {
        uploaded = read_upload(request) catch e { panic("a malformed upload: {e}") }
        fault = @faults.get(uploaded.sensor)
        if fault == :refuses_upload { return FakeResponse { status: 422, body: "" } }
        received = if fault == :damages_file { uploaded.file.trim() } else { uploaded.file }

        table_id = "t{@tables.size + 1}"
        @tables[table_id] = uploaded
        receipt = json.object()
          .put("table_id", table_id)
          .put("sensor", uploaded.sensor)
          .put("sha256", codec.hex(sha256.sha256(received)))
        FakeResponse { status: 201, body: receipt.finish() }
      }
      ["POST", "activations"] => {
        stored = @tables.get(request.text_at("table_id")) else panic("it was never uploaded")
        expect stored.sensor == request.text_at("sensor")

        fault = @faults.get(stored.sensor)
        if fault == :refuses_activation { return FakeResponse { status: 409, body: "" } }
        if fault == :refuses_activation_with_200 { return FakeResponse { body: `{"error": 7}` } }
        @active_files[stored.sensor] = stored.file
        FakeResponse { status: if fault == :loses_activation_reply { 0 } else { 204 } }
      }
      else => FakeResponse { status: 404 }
    }
  }
}

pub fn FakeGateway.set_fault(edit self, sensor: Str, fault: Fault) { @faults[sensor] = fault }

fn read_upload(request: PeerRequest) -> FakeTable {
  form = multipart.read_with_files(request.header("content-type"), request.body)
  metadata = json.parse(form.fields.get("metadata") else panic("it has metadata"))
  file = form.file("table") else panic("it has a table")
  contents = file.content.utf8_lossy()
  expect metadata.at("breakpoints").int() == contents.lines().size - 1
  FakeTable { sensor: metadata.at("sensor").text(), file: contents }
}
